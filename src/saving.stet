// Writes the pages so that a failure leaves every file as it was, or says which page it couldn't.
import file_changes
import file_details
import io
import system

// A page with no path is printed.
pub data Page { name: Text, path: Path?, svg: Text }

// The pages would go to one place, so only the first was written.
pub data SamePlace {}

// `stuck` names each page that was written, perhaps in part, and can't be taken back.
pub data Unsaved { cause: io.Error, stuck: List<Text>, is_output_closed: Bool }

Unsaved is Shown {
  fn text(self) -> LogLine {
    if @stuck.is_empty() { return "{@cause}" }
    pages = system.unquoted_line(@stuck.join(" and the "))
    "{@cause}, and what was written of the {pages} can't be taken back"
  }
}

// Pages are sent in this order. So no file is replaced while a stream waits for its reader, and
// nothing is printed until the other page is saved.
type Route =
  | stream  // a pipe, a device or a descriptor
  | file
  | standard_output

// `before` is what the name led to at first. `old_file` keeps that readable once it's replaced.
type Delivery {
  page: Page,
  route: Route,
  before: io.Stat?,
  old_file: io.File?,
  is_sent: Bool = false,
}

pub fn write(pages: [Page]) {
  if pages is [first, second] and share_a_place(first, second) {
    write_apart([first])
    fail SamePlace {}
  }

  write_apart(pages)
}

fn share_a_place(a: Page, b: Page) -> Bool {
  io.is_same_file(a.path else "/dev/stdout", b.path else "/dev/stdout")
}

fn write_apart(pages: [Page]) {
  // A lone page on standard output has no partner to mismatch, so a closed pipe needs no message.
  if pages is [only] and route_to(only.path) is :standard_output {
    return io.save_or_print(only.path, add => add(only.svg))
  }

  var deliveries = pages.map(prepare)
  deliveries.sort_by(delivery => Int(delivery.route))
  deliver(edit deliveries) catch io.Error(cause) {
    stuck =
      deliveries.filter_map(sent => if is_taken_back(sent) { none } else { copy sent.page.name })
    is_printing = deliveries.any(sent => sent.is_sent and sent.route is :standard_output)
    fail Unsaved { cause, stuck, is_output_closed: is_printing and cause.reason is :closed }
  }
}

fn route_to(place: Path?) -> Route {
  path = place else return :standard_output
  if io.is_same_file("/dev/stdout", path) { return :standard_output }
  if io.is_same_file("/dev/stderr", path) or path.display().starts_with("/dev/fd/") {
    return :stream
  }

  if (io.stat(path)?.kind else :file) is :file | :folder { :file } else { :stream }
}

fn prepare(page: Page) -> Delivery {
  route = route_to(page.path)
  path = page.path else return Delivery { page, route, before: none, old_file: none }
  before = io.stat(path)
  old_file = if route is :file and before is not none {
    some(io.open(path)) catch io.Error { reason: :denied, .. } { none }
  } else {
    none
  }

  Delivery { page, route, before, old_file }
}

// Sends the pages in order. But first, each that goes to a file is written in full beside it, so
// that only a rename is left to fail.
fn deliver(edit deliveries: [Delivery]) fails io.Error | SamePlace {
  if deliveries.is_empty() { return }
  last = deliveries.size - 1
  page = copy deliveries[last].page
  if deliveries[last].route is :file and page.path is some(path) {
    return file_changes.save_by_writer(path, draft => {
      draft.add(page.svg)
      draft.sync()
      deliver(edit deliveries[..last])

      // Saving a page may create the file that two names share.
      if deliveries[..last].any(sent => share_a_place(sent.page, page)) { fail SamePlace {} }
      deliveries[last].is_sent = true
    })
  }

  deliver(edit deliveries[..last])
  send(edit deliveries[last])
}

fn send(edit delivery: Delivery) {
  // Any other way of printing would end the program at a closed pipe, without a word.
  if delivery.route is :standard_output and delivery.before?.kind != system.FileKind.file {
    delivery.is_sent = true
    return io.write_stdout(delivery.page.svg)
  }

  io.save_or_print(delivery.page.path, add => {
    delivery.is_sent = true
    add(delivery.page.svg)
  })
}

// Returns whether the page's place is now as it was.
fn is_taken_back(delivery: Delivery) -> Bool {
  if not delivery.is_sent { return true }
  (:file, some(path)) = (delivery.route, delivery.page.path) else return false
  restore(path, delivery) catch _ { false }
}

fn restore(path: Path, delivery: Delivery) -> Bool {
  if io.stat(path) == delivery.before { return true }
  match delivery.old_file {
    some(file) => io.save(path, file.read_all())
    none if delivery.before is none => io.remove(file_details.resolve_link(path))
    none => return false  // We may write the old file, but not read it.
  }

  true
}
