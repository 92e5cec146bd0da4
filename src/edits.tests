// Makes an edited copy of a device's four files.
import ./load { Files }
import ./refusal { File }

// `replace` changes every match.
pub type Edit =
  | append(File, Text)
  | replace(File, Text, Text)
  | remove(File, Text)
  | set(File, Text)

pub fn text_of(files: Files, file: File) -> Str {
  match file {
    :items => files.items
    :revisions => files.revisions
    :links => files.links
    :results => files.results
  }
}

// Rewrites each of the four.
pub fn rewritten(files: Files, rewrite: fn(Str) -> Text) -> Files {
  Files {
    items: rewrite(files.items),
    revisions: rewrite(files.revisions),
    links: rewrite(files.links),
    results: rewrite(files.results),
  }
}

pub fn edited(take files: Files, edits: [Edit]) -> Files {
  var changed = files
  for change in edits {
    (file, text) = match change {
      :append(file, rows) => (file, "{text_of(changed, file)}{rows}")
      :replace(file, from, to) => (file, replaced(text_of(changed, file), from, to))
      :remove(file, rows) => (file, replaced(text_of(changed, file), rows, ""))
      :set(file, text) => (file, text)
    }

    match file {
      :items => changed.items = text
      :revisions => changed.revisions = text
      :links => changed.links = text
      :results => changed.results = text
    }
  }

  changed
}

// An edit that missed would leave a test checking the files as they were.
fn replaced(text: Str, from: Str, to: Str) -> Text {
  if not text.contains(from) { panic("the text to be edited isn't there: {from}") }
  text.replace(from, to)
}
