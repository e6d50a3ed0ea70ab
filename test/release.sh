#!/bin/sh
# Releases apps that use the package. An app's release may have to prove some of the package's
# claims again, so it can fail where the package's own passes.
set -eu
. test/helpers/app.sh

# Prints the README.md block that has this language and this number, counting from 1.
readme_block() {
  awk -v fence="\`\`\`$1" -v wanted="$2" '
    /^```/ { inside = $0 == fence && ++seen == wanted; next }
    inside' "$package/README.md"
}

# Each of README.md's examples prints the text that's shown after it.
examples=$(grep -c '^```stet$' "$package/README.md")
for number in $(seq "$examples"); do
  readme_block stet "$number" > src/main.stet
  expect_release_to_print "$(readme_block text "$number")"
done

# Each call in README.md's table, and what it gives.
cat > ../calls <<'END'
gridref.Position(56.5, -5.0).latitude|56.5
gridref.encode(gridref.Position(56.79685, -5.00351), 2)|14 BF 49 75
gridref.Precision.of(6) is none|true
gridref.decode("14 BF 49 75").latitude.to_fixed(3)|56.801
gridref.parse("14bf49")|14 BF 49
gridref.centre(gridref.parse("14 BF 49 75")).longitude.to_fixed(3)|-5.009
gridref.zone_of(gridref.Position(56.79685, -5.00351))|14
gridref.parse("14 BF 49 75").precision()|2
gridref.parse("14 BF 49 75").shortened(1)|14 BF 49
gridref.checked_text(gridref.parse("14 BF 49"))|14 BFY 49J
gridref.parse_checked("14 BFY 49J").reference|14 BF 49
gridref.plain_words(gridref.parse("14 BF"))|one four, Bravo Foxtrot
gridref.checked_words(gridref.parse("14 BF"))|one four, Bravo Foxtrot Yankee
gridref.parse_words("fourteen, Bravo Foxtrot")|14 BF
END

for name in $(sed -n 's/^pub fn \([a-z_0-9]*\).*/\1/p' "$package/gridref.stet"); do
  grep -q "^gridref\.$name(" ../calls || { echo "no app here calls $name"; exit 1; }
done

# Writes an app that prints the answer of each call on its input.
write_app() {
  {
    printf 'import rescue/gridref\n\nfn main() {\n'
    sed 's/\(.*\)|.*/  Console.print("{\1}")/'
    echo '}'
  } > src/main.stet
}

# What a release proves depends on what the app reaches, so each call gets an app of its own.
while IFS='|' read -r call answer <&3; do
  echo "$call|$answer" | write_app
  expect_release_to_print "$answer"
done 3< ../calls

write_app < ../calls
expect_release_to_print "$(cut -d '|' -f 2 ../calls)"
