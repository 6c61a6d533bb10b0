#!/bin/sh
# Checks that a program can't copy or print the heap, or keep the bytes that it's lent.
set -u
mkdir -p tmp
file=tmp/misuse.stet
trap 'rm -f "$file"' EXIT
status=0

# Prints what the compiler says of a program that has these lines.
check() {
  cat > "$file" <<PROGRAM
import secretheap { Group, SecretHeap }

fn main() {
  var heap = SecretHeap(1)
  code = heap.allocate(4, Group(1))
  $1
  heap.free(code)
}
PROGRAM
  stet check "$file" 2>&1
}

# A refusal has to give this reason, so that a slip in the program can't pass for one.
refused() {
  if report=$(check "$1") || ! printf '%s\n' "$report" | grep -qF -- "$2"; then
    printf 'Expected "%s" for: %s\n%s\n' "$2" "$1" "$report"
    status=1
  fi
}

if ! report=$(check 'Console.print("{heap.read(code, bytes => bytes.size)}")'); then
  printf 'A fair use was refused:\n%s\n' "$report"
  status=1
fi

refused 'var twin = copy heap; twin.free(code)' '`SecretHeap` is a `unique` type'
refused 'var twin = heap; twin.free(code)' use-after-move
refused 'Console.print("{heap}")' not-printable
refused 'Console.print("{heap.vault.memory.bytes[0]}")' private-field
refused 'Console.print("{secretheap.raw_region(heap)[0]}")' unknown-name
refused '_ = heap.read(code, bytes => bytes)' 'is Owned'
refused '_ = heap.read_together([code], all => all[0])' 'is Owned'
refused 'var kept = "".bytes; heap.read(code, bytes => { kept = bytes }); _ = kept[0]' borrow-escapes
refused 'var kept = "".bytes; heap.write(code, (edit bytes) => { kept = bytes }); _ = kept[0]' borrow-escapes
refused 'heap.read(code, bytes => bytes.fill(1))' read-only
refused 'heap.read(code, _ => heap.free(code))' edit-overlap
exit $status
