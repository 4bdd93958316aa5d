# The scripts in test/ source this from the project's top. It copies the package to the temporary
# folder $copy, with an empty caller/ for a program that uses it, and lists its files in $modules.

modules=$(ls *.stet */*.stet | grep -Ev '^(package\.stet$|(bench|demo|out|test|tmp)/)')

copy=$(mktemp -d)
trap 'rm -rf "$copy"' EXIT
mkdir "$copy/caller"
for file in package.stet $modules; do
  mkdir -p "$copy/$(dirname "$file")"
  cp "$file" "$copy/$file"
done
