// Step 1: the client's sheet is pasted, and the accountant checks how it was read.
import icons { Icon }
import ../results
import ../wizard
import ./column_question { ColumnQuestion }
import ./footer_bar { FooterBar }
import ./layout_panel { LayoutPanel }
import ./lines_table { DoubtfulLines, LinesTable }
import ./paste_box { PasteBox }
import ./sample_picker { SamplePicker }

pub view PasteStep() {
  <hgroup>
    <h1>"Paste the client's trial balance"</h1>
    <p>"Four steps turn it into the firm's standard categories. It never leaves this browser."</p>
  </hgroup>
  <ColumnQuestion/>
  <div class="sides">
    <PasteBox/>
    if results.source.text.is_blank() { <SamplePicker/> }
    if not results.source.text.is_blank() or results.source.chosen_layout is not none {
      <LayoutPanel/>
    }
  </div>
  if not results.doubtful_lines.is_empty() { <DoubtfulLines lines={results.doubtful_lines}/> }
  if not results.sheet.lines.is_empty() { <LinesTable/> }
  <FooterBar>
    <span role="status">
      {results.obstacle else "Found {results.entries.size.with_noun("account", "accounts")}."}
    </span>
    <button class="primary" disabled={not wizard.is_open(:signs)} on.click={wizard.go_to(:signs)}>
      "Check the signs"<Icon name={icons.arrow_right}/>
    </button>
  </FooterBar>
}
