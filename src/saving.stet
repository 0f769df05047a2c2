// Writes the pages so that a failure leaves every file as it was, or says which page it couldn't.
import file_changes
import file_details
import io
import system

// A page with no path is printed.
pub data Page { name: Text, path: Path?, svg: Text }

// Two things would go to the same file or stream.
pub table Clash    | message: LogLine {
  key_over_puzzle  | "the key wasn't saved, since it would go to the same file as the puzzle"
  page_over_report | "nothing was written, since a page would go to the same file as the report"
}

Clash is Shown {
  fn text(self) -> LogLine { @message }
}

// `stuck` names each page that was written, perhaps in part, and can't be taken back.
pub data Unsaved { cause: io.Error, stuck: List<Text>, is_output_closed: Bool }

Unsaved is Shown {
  fn text(self) -> LogLine {
    if @stuck.is_empty() { return "{@cause}" }
    pages = system.unquoted_line(@stuck.join(" and the "))
    "{@cause}, and what was written of the {pages} can't be taken back"
  }
}

type Route =
  | stream  // a pipe, a device or a descriptor
  | file(Path)
  | standard_output

// No file is replaced while a stream waits for its reader, and nothing is printed until the other
// page is saved.
table sending_order(route: Route) -> Int {
  :stream          => 1
  :file(_)         => 2
  :standard_output => 3
}

// `before` is what the name led to at first. `old_file` keeps that readable once it's replaced.
type Delivery {
  page: Page,
  route: Route,
  before: io.Stat?,
  old_file: io.File?,
  is_sent: Bool = false,
}

// The report is printed, so no page may go to standard output with it.
pub fn keep_clear_of_report(paths: [Path]) {
  if paths.any(is_standard_output) { fail Clash.page_over_report }
}

// Writes the puzzle, the key, or both in that order. If they'd go to one place, the puzzle is kept.
pub fn write(pages: [Page]) {
  require pages.size <= 2

  if pages is [puzzle, key] and share_a_place(puzzle, key) {
    write_apart([puzzle])
    fail Clash.key_over_puzzle
  }

  write_apart(pages)
}

fn is_standard_output(path: Path) -> Bool { io.is_same_file("/dev/stdout", path) }

fn share_a_place(a: Page, b: Page) -> Bool {
  match (a.path, b.path) {
    (some(one), some(other)) => io.is_same_file(one, other)
    (some(path), none) | (none, some(path)) => is_standard_output(path)
    (none, none) => true
  }
}

fn write_apart(pages: [Page]) {
  // A lone page on standard output has no partner to mismatch, so a closed pipe needs no message.
  if pages is [only] and route_to(only.path) is :standard_output {
    return io.save_or_print(only.path, add => add(only.svg))
  }

  var deliveries = pages.map(prepare)
  deliveries.sort_by(delivery => sending_order(delivery.route))
  send_in_order(edit deliveries) catch io.Error(cause) {
    var stuck = List<Text>()
    for delivery in deliveries {
      if not take_back(delivery) { stuck.push(delivery.page.name) }
    }

    is_printing = deliveries.any(sent => sent.is_sent and sent.route is :standard_output)
    fail Unsaved { cause, stuck, is_output_closed: is_printing and cause.reason is :closed }
  }
}

fn route_to(place: Path?) -> Route {
  path = place else return :standard_output
  if is_standard_output(path) { return :standard_output }
  if io.is_same_file("/dev/stderr", path) or path.display().starts_with("/dev/fd/") {
    return :stream
  }

  if (io.stat(path)?.kind else :file) is :file | :folder { :file(path) } else { :stream }
}

fn prepare(page: Page) -> Delivery {
  route = route_to(page.path)
  path = page.path else return Delivery { page, route, before: none, old_file: none }
  before = io.stat(path)
  old_file = if route is :file(_) and before is not none {
    some(io.open(path)) catch io.Error { reason: :denied, .. } { none }
  } else {
    none
  }

  Delivery { page, route, before, old_file }
}

fn send_in_order(edit deliveries: [Delivery]) {
  if deliveries is [_, second] and second.route is :file(path) {
    return send_then_save(edit deliveries[0], edit deliveries[1], path)
  }

  for edit delivery in deliveries { send(edit delivery) }
}

// The second page is written in full beside its file before the first is sent. So once the first
// has gone, only a rename is left to fail.
fn send_then_save(edit first: Delivery, edit second: Delivery, second_file: Path) {
  file_changes.save_by_writer(second_file, writer => {
    write_in_full(edit writer, second.page)
    send(edit first)

    // Saving the first page may have created the file that two names share.
    if share_a_place(first.page, second.page) { fail Clash.key_over_puzzle }
    second.is_sent = true  // The file is replaced as soon as this returns.
  })
}

fn send(edit delivery: Delivery) {
  if delivery.route is :file(path) {
    return file_changes.save_by_writer(path, writer => {
      write_in_full(edit writer, delivery.page)
      delivery.is_sent = true
    })
  }

  // Any other way of printing would end the program at a closed pipe, without a word.
  if delivery.route is :standard_output and delivery.before?.kind != system.FileKind.file {
    delivery.is_sent = true
    return io.write_stdout(delivery.page.svg)
  }

  io.save_or_print(delivery.page.path, add => {
    delivery.is_sent = true
    add(delivery.page.svg)
  })
}

fn write_in_full(edit writer: file_changes.Writer, page: Page) {
  writer.add(page.svg)
  writer.sync()
}

// Returns whether the page's place is now as it was.
fn take_back(delivery: Delivery) -> Bool {
  if not delivery.is_sent { return true }
  :file(path) = delivery.route else return false
  restore(path, delivery) catch _ { return false }

  true
}

// Puts a file back as it was, or fails.
fn restore(path: Path, delivery: Delivery) {
  if io.stat(path) == delivery.before { return }
  match delivery.old_file {
    some(file) => io.save(path, file.read_all())
    none if delivery.before is none => io.remove(file_details.resolve_link(path))
    none => fail io.error(path, :denied)  // We may write the old file, but not read it.
  }
}
