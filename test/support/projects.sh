# Sets up projects that use the package from outside. A script reads this in from the package's
# folder, and is then in a temporary one, which is removed when the script ends.

package=$PWD
work=$(mktemp -d)
trap 'rm -rf "$work"' EXIT
cd "$work"

# Runs a command, and shows what it printed only if it fails.
quietly() {
  "$@" >"$work/log" 2>&1 || { cat "$work/log"; return 1; }
}

# Makes an empty project, and goes into it.
enter_empty_project() {
  cd "$(mktemp -d "$work/project.XXXXXX")"
  head -n 1 "$package/package.stet" >package.stet
}

# Makes a project that has added the package as optics/flexgrid, and goes into it.
enter_project_with_flexgrid() {
  enter_empty_project
  quietly stet add "$package" optics/flexgrid
}
