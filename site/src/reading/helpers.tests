// Reads a sheet as the page does, for the tests that don't open it.
import ../intake { Intake }
import ../mapping/rule_book { RuleBook }
import ./choice { Choice }
import ./entry { Stated }
import ./rows { cut_rows }
import ./separator_guess { guess_separator }
import ./sheet { Reading, Sheet }

pub fn pasted(text: Str) -> Intake { Intake(RuleBook {}, text: text) }

// Cuts the text by the separator that's guessed, and joins each row's cells with slashes.
pub fn cut(text: Str) -> List<Text> {
  lines = text.lines()
  cut_rows(lines, guess_separator(lines)).map(row => row.cells.join("/"))
}

pub fn sheet_of(intake: Intake) -> Sheet { intake.source.sheet(intake.source.layout()) }

pub fn choice_of(intake: Intake) -> Choice {
  Choice.of(sheet_of(intake), intake.source.layout(), intake.source.answer)
}

pub fn amounts_of(intake: Intake) -> List<Stated> {
  sheet_of(intake).entries().map(entry => entry.stated)
}

pub fn doubted_lines(intake: Intake) -> List<Int> {
  sheet_of(intake).doubtful_lines().map(line => line.row.line)
}

// The numbers of the lines that are counted as accounts.
pub fn account_lines(text: Str) -> List<Int> {
  sheet_of(pasted(text)).entries().map(entry => entry.line)
}

pub fn readings(text: Str) -> List<Reading> {
  sheet_of(pasted(text)).lines.map(line => copy line.reading)
}

pub fn last_reading(text: Str) -> Reading? { readings(text).last() }

// Two ordinary accounts, for a line to follow.
pub const ordinary_sheet = "No,Name,Debit,Credit\n1000,Cash,70.00,\n4000,Sales,,50.00"

pub fn after_two_accounts(line: Str) -> Reading { readings("{ordinary_sheet}\n{line}")[3] }
