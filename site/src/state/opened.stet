// The files that she has opened. They're all kept, so that Undo and Redo needn't ask for them
// again.
import ../rules/study { Study }

pub data OpenedFiles { genes_file_name: Text, corrects_depth: Bool, study: Study }

pub var files = List<Frozen<OpenedFiles>>()

// Returns their position in `files`.
pub fn keep(take added: OpenedFiles) -> Size {
  @files.push(Frozen.of(added))
  @files.size - 1
}
