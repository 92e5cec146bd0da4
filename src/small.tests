// The smallest device that has every kind of item and link, and what loading says of some files.
import ./edits { Edit, edited }
import ./load { Files, read }
import ./refusal { File }
import ./sketch { day }

pub fn small(edits: [Edit] = []) -> Files {
  files = Files {
    items: "id,kind,subsystem,title\nH,hazard,Power,\"Flat, early\"\nR,requirement,,Warn\nS,requirement,,Measure\nT,test,,Drain\n",
    revisions: "item,revision,date,change\nH,1,2026-01-01,\nR,2,2026-01-05,Sooner\nR,1,2026-01-01,\nS,1,2026-01-01,\nT,1,2026-01-01,\n",
    links: "from,from_revision,to,to_revision\nH,1,R,1\nR,2,S,1\nS,1,T,1\n",
    results: "test,revision,date,outcome\nT,1,2026-01-09,pass\n",
  }

  edited(files, edits)
}

pub fn refusal_of(files: Files) -> Text {
  _ = read(files, day(20)) catch e { return e.message() }
  "accepted"
}

// The answer for the small device, with those rows at the end of that file.
pub fn refusal_with(file: File, rows: Str) -> Text { refusal_of(small([:append(file, rows)])) }
