// One of the firm's categories, and the 36 that a firm starts with.
import json { Json }
import ./money { Money, Side }

pub table Section | label: Str    | usual_side: Side {
  assets          | "Assets"      | :debit
  liabilities     | "Liabilities" | :credit
  equity          | "Equity"      | :credit
  income          | "Income"      | :credit
  expenses        | "Expenses"    | :debit
}

pub Section is Json

// What a mapping calls a category. It outlasts any edit, and is never given to another category.
pub type CategoryId =
  | cash
  | receivables
  | inventory
  | prepaid
  | tax_receivable
  | fixed_assets
  | accumulated_depreciation
  | other_assets
  | overdraft
  | payables
  | credit_cards
  | accrued
  | tax_payable
  | customer_deposits
  | short_term_debt
  | long_term_debt
  | other_liabilities
  | capital
  | retained_earnings
  | distributions
  | revenue
  | returns
  | other_income
  | cost_of_sales
  | payroll
  | occupancy
  | marketing
  | professional_fees
  | insurance
  | travel
  | repairs
  | office
  | depreciation
  | interest
  | taxes
  | other_expenses
  | own(Int)

pub CategoryId is Json

// Where categories that have left the chart went.
pub type Successors = Map<CategoryId, CategoryId>

pub fn CategoryId.following(self, successors: Successors) -> CategoryId {
  claim if successors.has(self) { successors.get(self) == result } else { result == self }

  successors.get(self) else self
}

// `side` is where a category's balance normally is.
pub data Category { key id: CategoryId, code: Text, label: Text, section: Section, side: Side }
pub Category is Json

pub fn Category.is_negative(self, balance: Money) -> Bool { @side.balance(balance) < 0 }

pub const standard_categories: List<Category> = [
  usual(:cash, "A10", "Cash and equivalents", :assets),
  usual(:receivables, "A20", "Accounts receivable", :assets),
  usual(:inventory, "A30", "Inventory", :assets),
  usual(:prepaid, "A40", "Prepaids and advances", :assets),
  usual(:tax_receivable, "A50", "Taxes receivable", :assets),
  usual(:fixed_assets, "A60", "Property and equipment", :assets),
  contra(:accumulated_depreciation, "A65", "Accumulated depreciation", :assets),
  usual(:other_assets, "A90", "Other assets", :assets),
  usual(:overdraft, "L10", "Bank overdraft", :liabilities),
  usual(:payables, "L20", "Accounts payable", :liabilities),
  usual(:credit_cards, "L25", "Credit cards", :liabilities),
  usual(:accrued, "L30", "Accrued liabilities", :liabilities),
  usual(:tax_payable, "L40", "Taxes payable", :liabilities),
  usual(:customer_deposits, "L50", "Customer deposits", :liabilities),
  usual(:short_term_debt, "L60", "Short-term debt", :liabilities),
  usual(:long_term_debt, "L70", "Long-term debt", :liabilities),
  usual(:other_liabilities, "L90", "Other liabilities", :liabilities),
  usual(:capital, "Q10", "Contributed capital", :equity),
  usual(:retained_earnings, "Q20", "Retained earnings", :equity),
  contra(:distributions, "Q30", "Owner distributions", :equity),
  usual(:revenue, "R10", "Revenue", :income),
  contra(:returns, "R20", "Returns and discounts", :income),
  usual(:other_income, "R90", "Other income", :income),
  usual(:cost_of_sales, "X10", "Cost of sales", :expenses),
  usual(:payroll, "X20", "Payroll and benefits", :expenses),
  usual(:occupancy, "X30", "Rent and utilities", :expenses),
  usual(:marketing, "X35", "Marketing", :expenses),
  usual(:professional_fees, "X40", "Professional fees", :expenses),
  usual(:insurance, "X45", "Insurance", :expenses),
  usual(:travel, "X50", "Travel and vehicles", :expenses),
  usual(:repairs, "X55", "Repairs and maintenance", :expenses),
  usual(:office, "X60", "Office and administration", :expenses),
  usual(:depreciation, "X70", "Depreciation", :expenses),
  usual(:interest, "X80", "Interest and bank fees", :expenses),
  usual(:taxes, "X85", "Taxes and licenses", :expenses),
  usual(:other_expenses, "X90", "Other expenses", :expenses),
]

fn usual(id: CategoryId, code: Str, label: Str, section: Section) -> Category {
  Category { id, code, label, section, side: section.usual_side }
}

fn contra(id: CategoryId, code: Str, label: Str, section: Section) -> Category {
  Category { id, code, label, section, side: section.usual_side.opposite() }
}
