// The built-in worker, whose items are the documents in a folder.
import io
import json { Json }
import ./crawl { Visit }
import ./documents
import ./names
import ./protocol
import ./roots { WorkerRoot }

// The result for a document.
data Summary is Json { title: Text? = none, bytes: Int? = none }

// A link to a folder leads on to these files in it.
const index_names: List<Text> = ["index.html", "index.md", "README.md"]

// An item that it answers without reading a file, to show that it's ready.
pub const probe = ".."

// Answers requests until standard input ends. Documents choose the names that are asked for, and a
// Folder keeps those from reaching anything outside it.
pub fn serve(root: WorkerRoot) {
  io.each_stdin_line(line => {
    name = protocol.decode_request(line)
    visit = visit_path(root.folder, name) catch e { Visit { outcome: :error(root.describe(e)) } }

    io.write_stdout(protocol.encode_reply(name, visit))
  })
}

fn visit_path(root: io.Folder, name: Str) -> Visit {
  if names.is_outside_root(name) { return Visit { outcome: :error("it's outside the root") } }
  path = if name == "." { "" } else { name }
  stat = root.stat(path) else fail root.error(path, :missing)
  if stat.kind is :folder { return visit_folder(root, name) }
  if stat.kind is :link { fail root.error(path, :link) }
  if stat.kind is not :file { fail root.error(path, :not_file) }

  format = documents.format_of(name) else return found(Summary { bytes: stat.size }, [])
  contents = root.read(path)
  document = documents.parse(format, contents.utf8_lossy())
  base = names.base_folder(name, document.base)
  next = document.links.filter_map(link => names.resolve(try base, link))
  found(Summary { title: document.title, bytes: contents.size }, next)
}

fn visit_folder(root: io.Folder, name: Str) -> Visit {
  candidates = index_names.map(index => names.normalize("{name}/{index}"))
  found(Summary {}, candidates.filter(path => root.exists(path)))
}

fn found(summary: Summary, next: [Text]) -> Visit {
  Visit { outcome: :result(json.encode_raw(summary)), next: Set.of(next).keys() }
}
