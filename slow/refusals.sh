#!/bin/sh
# Nothing can look at a heap after a panic, so only a claim can say that a refused call changes
# nothing. This makes each call change something just when it's about to be refused, and expects the
# proof to fail for that reason. Run it from the project's top. It takes a few minutes.
set -eu

folder=$(mktemp -d)
trap 'rm -rf "$folder"' EXIT
cp -r package.stet collector heap memory proofs "$folder"
missed=0

# Puts the line $3 into the method $1, before the first line that has the text $2.
try_edit() {
  awk -v method="fn Heap.$1(" -v anchor="$2" -v edit="  $3" '
    index($0, method) { is_inside = 1 }
    is_inside && index($0, anchor) { print edit; is_inside = 0; is_done = 1 }
    { print }
    END { exit !is_done }
  ' twofingers.stet > "$folder/twofingers.stet"

  cat >> "$folder/twofingers.stet" <<END

fn Heap.has_cell(self, link: Link, kind: Kind) -> Bool {
  @pages.has(link.address) and @pages.page(link.address.page()).shape.kind == kind
}
END

  (cd "$folder" && stet check --fix twofingers.stet > said 2>&1) || { cat "$folder/said"; exit 1; }
  (cd "$folder" && stet prove twofingers.stet "Heap.$1" > said 2>&1) || true
  if grep -q -E 'Heap\.(refuse|check_roots).* break' "$folder/said"; then
    echo "caught in $1: $3"
  else
    echo "MISSED in $1: $3"
    tail -n 1 "$folder/said"
    missed=1
  fi
}

store_nil() { echo "@pages.write($1.address.page(), $1.address.cell(), 0, word.nil)"; }
store_zero() { echo "@pages.write_bytes($1.address.page(), $1.address.cell(), 0, [0])"; }

try_edit copy_run_from 'if origin.pages.finds_link(' \
  "if origin.pages.finds_link(source.address, source_offset, count) { $(store_nil target) }"
try_edit copy_run_from '= @check_copy(' \
  "if source.epoch != origin.epoch and @has_cell(target, :words) { $(store_nil target) }"
try_edit copy_run '= @check_copy(' \
  "if count < 0 and @has_cell(target, :words) { $(store_nil target) }"
try_edit set '@check_holder(' "if @has_cell(link, :bytes) { $(store_zero link) }"
try_edit set_bytes '@check_link(' "if @has_cell(link, :words) { $(store_nil link) }"
try_edit set_byte '@set_bytes(' "if @has_cell(link, :words) { $(store_nil link) }"

stale_root='roots.get(1) is some(:link(bad)) and bad.epoch != @epoch'
try_edit collect '@check_roots(' "if $stale_root and @has_cell(bad, :words) { $(store_nil bad) }"
try_edit collect '@check_roots(' "if $stale_root { roots[0] = :nil }"
exit $missed
