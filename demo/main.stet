// A guesthouse holds three secrets in two locked pages, and then audits them.

must wipe memory  // A failure could drop the heap with values still in it.

import secretheap { Group, Handle, SecretHeap, page_size }
import tasks

// A real program would pass the buffer that it read the secret into.
fn receive(edit heap: SecretHeap, typed: Str, booking: Group, label: Str) -> Handle {
  var buffer = copy typed.bytes
  heap.store(edit buffer, booking, label)
}

// Stands for sending the code to the door's lock, which takes a while.
fn program_door(_code: [u8]) { _ = tasks.sleep(20ms) }

fn print_audit(heap: SecretHeap) {
  for entry in heap.audit() {
    exposed = "exposed {entry.exposed.time.ms()} ms in {entry.exposed.openings} openings"
    Console.print("{entry.label.pad_end(17)} {exposed}, {entry.accessed.openings} of them its own")
  }
}

fn main() {
  var heap = SecretHeap(allowance_pages: 2)
  ada_code = receive(edit heap, "471108", Group(1), "Ada's door code")
  ada_password = receive(edit heap, "swordfish", Group(1), "Ada's password")
  bo_code = receive(edit heap, "902210", Group(2), "Bo's door code")
  Console.print("Locked pages: {heap.locked_pages()}")

  // This exposes Ada's password too, since it shares the page. Bo's page stays closed.
  heap.read(ada_code, code => program_door(code))

  _ = heap.allocate(2 * page_size, Group(3), "a passport scan") catch refusal {
    Console.print("No passport scan: {refusal}")
  }

  heap.free(ada_code)
  heap.free(ada_password)
  Console.print("Locked pages after Ada leaves: {heap.locked_pages()}")
  Console.print("Bo's code is in a crash dump: {heap.crash_dump().contains("902210")}")
  heap.free(bo_code)
  print_audit(heap)
}
