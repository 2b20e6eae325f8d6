// Edits a sheet whose accounts share names, and follows each account with none of the page's code.
import random
import ../books/category { CategoryId, standard_categories }
import ../books/money { Side }
import ../mapping/rules { Treatment }
import ../reading/helpers { pasted, sheet_of }
import ./books { pick }

// `side` and `category` are what the accountant has said about this very account.
data Followed {
  name: Text,
  amount: Text,
  is_left_out: Bool = false,
  side: Side? = none,
  category: CategoryId? = none,
}

type Edit = add | delete | correct | blank | mistype | leave_out | reorder | paste_again | decide

fn text_of(accounts: [Followed]) -> Text {
  "Account,Balance\nCash,1.00\n{accounts.map(it => "{it.name},{it.amount}").join("\n")}"
}

const first_line = 3

// The digits are an account number just while enough of the other names begin with them too.
const names: List<Text> = ["Other", "1099 - Interest"]

test "however a sheet is edited, each account keeps its own decisions, and gets no other's" (
  seed: u32,
) {
  var rng = random.new(seed), accounts = List<Followed>(), intake = pasted("")
  for step in 0..30 {
    at = rng.below(max(accounts.size, 1))
    amount = "{step + 2}.00"
    edit_made = if accounts.size < 2 {
      Edit.add
    } else {
      pick(edit rng, Edit.all[..] + [Edit.decide])
    }

    match edit_made {
      :add => accounts.insert(at, Followed { name: pick(edit rng, names), amount })

      // The last account of a name leaves its decisions to that name, so it isn't deleted here.
      :delete => if accounts.count(it => it.name == accounts[at].name) > 1 {
        _ = accounts.remove(at)
      }
      :correct => accounts[at].amount = amount
      :mistype => accounts[at].amount = "{amount}x"

      // Two blank lines of one name are the same text, so nothing could tell them apart.
      :blank => if not accounts.any(it => it.amount.is_empty()) { accounts[at].amount = "" }
      :reorder => rng.shuffle(edit accounts)
      :paste_again => intake.set_text("")
      :leave_out => {
        accounts[at].is_left_out = not accounts[at].is_left_out
        sheet = sheet_of(intake)
        line = sheet.lines[first_line - 1 + at]
        match line.reading {
          _ if not accounts[at].is_left_out => intake.reset_line(line.id)
          :account(_) => intake.leave_out_account(line.id, sheet)
          else => intake.answer_doubts([line.id], :leave_out)
        }
      }
      :decide => if sheet_of(intake).lines[first_line - 1 + at].reading is :account(entry) {
        (side, category) = (pick(edit rng, Side.all), pick(edit rng, standard_categories).id)
        (accounts[at].side, accounts[at].category) = (side, category)
        intake.set_side(entry.id, side)
        intake.map_by_hand([entry.id], Treatment.all_to(category))
      }
    }

    intake.set_text(text_of(accounts))
    for entry in sheet_of(intake).entries()[1..] {
      account = accounts[entry.line - first_line]
      expect intake.sides.get(entry.id) == account.side
      expect intake.by_hand.get(entry.id) == account.category.map(it => Treatment.all_to(it))
    }
  }
}
