# Restates a public module as an importer would write it. Each `pub fn` keeps its signature and all
# of its claims, and its body becomes one call of the original. `module` is the module's name.
#
# It relies on stet's formatting. `part` says which part of the source the line is in, and lines
# that are in none aren't printed.

# An import runs to the next import or blank line. Modules in subfolders are private, and are left
# out. The others are imported from the package.
/^import / {
  part = ($2 ~ /^\.\/.*\//) ? "" : "import"
  sub(/\.\//, "local/roommates/")
}

part == "import" && /^$/ { part = "" }
part == "import" { print }

/^pub fn / {
  part = "signature"
  name = $3
  sub(/[<(].*/, "", name)
  arguments = ""
}

# A signature runs to its opening brace. Its parameters are the lowercase words before colons.
part == "signature" {
  print
  rest = $0
  while (match(rest, /[( ][a-z_]+:/)) {
    arguments = arguments (arguments == "" ? "" : ", ") substr(rest, RSTART + 1, RLENGTH - 2)
    rest = substr(rest, RSTART + RLENGTH)
  }

  if (/\{$/) part = "claims"
  next
}

# The claims end at the first statement that isn't one, and the call replaces all that follows.
part == "claims" && /^  [a-z]/ && $1 != "claim" {
  printf "  %s.%s(%s)\n}\n", module, name, arguments
  part = ""
}

# A claim that compares two calls has to name the package's function, and not its copy here.
part == "claims" && / returns / { sub(/[a-z_]+\(rankings/, module ".&") }

part == "claims" { print }
part == "claims" && $1 == "claim" { claim_count++ }

# With no claims, the importer's proof would pass without showing anything.
END { exit claim_count == 0 }
