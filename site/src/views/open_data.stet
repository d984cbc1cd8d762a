// "Open your data", which takes a researcher's two files and explains their form.
import browser
import icons { Icon }
import uploads
import widgets/dialog
import ../invented/experiment { invent }
import ../own/example { example_functions, example_genes }
import ../own/functions_file { most_functions }
import ../own/genes_file { most_chromosomes, most_genes, most_samples }
import ../own/opening { Refusal, TextFile, study_from }
import ../rules/samples { least_times, most_times }
import ../state/arrival
import ../state/opened { OpenedFiles }
import ../state/restoring
import ../state/showing
import ../state/steps

data Chosen { name: Text, file: File }

// These stay chosen, so that she can mend one file, or try the other choice about depth.
var genes_file: Chosen? = none
var functions_file: Chosen? = none
var corrects_depth = arrival.link.corrects_depth() else true

var shows_dialog = false
var refusal: Text? = none

pub view OpenButton() {
  <button class="ghost" on.click={@shows_dialog = true}>
    <Icon name={icons.folder_open}/>
    "Open your data"
  </button>
}

pub view OpenDialog() {
  if @shows_dialog {
    <dialog.Dialog class="open-dialog" aria-labelledby="open-title" on.close={close()}>
      <h2 id="open-title" tabindex="-1" autofocus>"Open your data"</h2>
      <FilesForm><button type="button" on.click={close()}>"Cancel"</button></FilesForm>
    </dialog.Dialog>
  }
}

// This stands in for the results while a link is waiting for its files.
pub view FilesRequest() {
  <main id="files-request" class="panel">
    <h2>"This link needs its files"</h2>
    <p>"Choose the two that it was made with, and the rest will be as it was."</p>
    <FilesForm/>
  </main>
}

fn close() {
  open_files.stop()
  @shows_dialog = false
  @refusal = none
}

action open_files(genes: Chosen, functions: Chosen, is_corrected: Bool) {
  skip if running

  // A refusal changes nothing.
  claim before steps.open_her_files(_, _) { study_from returned _ }

  @refusal = none
  files = {
    (genes_text, functions_text) = (await read(genes), await read(functions))
    study = study_from(genes_text, functions_text, is_corrected)
    OpenedFiles { genes_file_name: genes_text.name, corrects_depth: is_corrected, study }
  } catch refused {
    @refusal = refused.reason
    return
  }

  if showing.experiment is :awaited {
    restoring.resume_with(files)
  } else {
    steps.open_her_files(files, [])
  }

  @shows_dialog = false
}

fn read(chosen: Chosen) -> TextFile {
  Chosen { name, file } = chosen
  text = await Files.read_text(file) else fail Refusal {
    reason: "{name} couldn't be read. Choose it again if it has changed, and save it as UTF-8 text.",
  }

  TextFile { name, text }
}

// Its children are any other buttons.
view FilesForm(children: view() = view() {}) {
  fn submit() {
    open_files(@genes_file else return, @functions_file else return, @corrects_depth)
  }

  <form on.submit={submit()}>
    <p>
      "It takes two files, each CSV or tab-separated, with a heading row. They never leave this "
      "browser."
    </p>
    <Chooser kind="genes" file={edit @genes_file}>
      <pre>
        "locus,name,chromosome,kilobase,labels,wet,wet,dry,dry,+1 d\n"
        "G1,DHN1,2A,500,dehydrins; drying,100,200,700,1800,100"
      </pre>
      <p>
        "After the labels comes a column of reads for each sample, headed by its time. Columns with "
        "the same heading are replicates. There are {least_times} to {most_times} times. The first "
        "is the baseline, and rewatering begins with the first that starts with “+”. Reads and "
        "kilobases are whole numbers, and semicolons separate labels. Name and labels may be blank, "
        "and so may chromosome and kilobase together."
      </p>
    </Chooser>
    <Chooser kind="functions" file={edit @functions_file}>
      <pre>"function,parent\ndehydrins,drying\ndrying,"</pre>
      <p>
        "There's a row for each parent of a function, in any order. A top function's parent is "
        "blank. Every label and every parent has to be listed as a function."
      </p>
    </Chooser>
    <label>
      <input type="checkbox" checked={edit @corrects_depth}/>
      "Correct for sequencing depth"
    </label>
    <Example/>
    if @refusal is some(reason) {
      <p id="refusal" class="alert danger" role="alert">"Nothing was opened. {reason}"</p>
    }
    <footer>
      children()
      <button
        class="primary"
        disabled={@genes_file is none or @functions_file is none}
        aria-busy={open_files.running}
      >
        "Open"
      </button>
    </footer>
  </form>
}

// Its children explain the file's form.
view Chooser(kind: Str, edit file: Chosen?, children: view()) {
  fn choose(files: [File]) {
    first = files.first() else return
    @file = Chosen { name: Files.name(first), file: first }
    @refusal = none
  }

  <uploads.DropZone class="chooser" on.files={choose(value)}>
    <div class="row">
      <uploads.FileButton accept=".csv,.tsv,.tab,.txt" multiple={false} on.files={choose(value)}>
        "Choose the {kind} file"
      </uploads.FileButton>
      if @file is some(chosen) {
        <b class="chosen">{chosen.name}</b>
      } else {
        <span class="muted">"or drop it here"</span>
      }
    </div>
    children()
  </uploads.DropZone>
}

view Example() {
  fn download(kind: Str, text: Str) {
    Files.download(File([text], "example-{showing.seed}-{kind}.csv"))
  }

  <p>
    "The limits are {most_genes.with_commas()} genes, {most_samples} samples, "
    "{most_functions.with_commas()} functions and {most_chromosomes} chromosomes. For an invented "
    "example to copy, download "
    <button
      type="button"
      class="link"
      on.click={download("genes", example_genes(invent(showing.seed)))}
    >
      "experiment {showing.seed}'s genes file"
    </button>
    " and "
    <button
      type="button"
      class="link"
      on.click={download("functions", example_functions(invent(showing.seed).hierarchy))}
    >
      "its functions file"
    </button>
    "."
  </p>
}
