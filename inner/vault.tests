import /tests/helpers { Interrupted }

const code_span = Span { start: page_size - 2, end: page_size + 2 }

fn vault_with_code() -> Vault {
  var vault = Vault(3)
  expect vault.guard(code_span)
  vault.write(code_span, (edit bytes) => bytes.copy_from("4711"))
  vault
}

test "stored bytes reach neither swap space nor a dump" {
  var vault = vault_with_code()
  expect vault.read(code_span, bytes => bytes == "4711".bytes)
  expect vault.memory.swap_image() == List.filled(page_size, u8(0))
  expect vault.memory.crash_dump() == List.filled(page_size, u8(0))
}

test "a page is wiped before it's given back, even if its user forgot" {
  var vault = vault_with_code()
  vault.give_back(0)
  expect vault.memory.swap_image() == List.filled(2 * page_size, u8(0))
  expect vault.memory.locked_count == 1
}

test "a failed access closes its pages" {
  var vault = vault_with_code()
  expect vault.read(code_span, _ => { fail Interrupted {} }) fails Interrupted {}
  expect vault.memory.pages.all(page => page.access == :closed)
  expect vault.read_all([code_span, Span(0, 1)], _ => { fail Interrupted {} }) fails Interrupted {}
  expect vault.memory.pages.all(page => page.access == :closed)
  expect vault.write(code_span, (edit _) => { fail Interrupted {} }) fails Interrupted {}
  expect vault.memory.pages.all(page => page.access == :closed)
}

test "a move leaves one copy, however the two places overlap" {
  var vault = vault_with_code()
  target = Span(code_span.start + each(-5..=5), 4)
  vault.move(code_span, target)
  expect vault.read(target, bytes => bytes == "4711".bytes)
  expect vault.memory.bytes.count(byte => byte != 0) == 4
}
