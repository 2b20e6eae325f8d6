// The firm's standard categories, in the order that its statements list them.
import json { Json }
import ./money { Side }

pub table Section | label: Str {
  assets          | "Assets"
  liabilities     | "Liabilities"
  equity          | "Equity"
  income          | "Income"
  expenses        | "Expenses"
}

// `side` is where a category's balance normally is.
pub table Category         | code: Str | label: Str                  | section: Section | side: Side {
  cash                     | "A10"     | "Cash and equivalents"      | :assets          | :debit
  receivables              | "A20"     | "Accounts receivable"       | :assets          | :debit
  inventory                | "A30"     | "Inventory"                 | :assets          | :debit
  prepaid                  | "A40"     | "Prepaids and advances"     | :assets          | :debit
  tax_receivable           | "A50"     | "Taxes receivable"          | :assets          | :debit
  fixed_assets             | "A60"     | "Property and equipment"    | :assets          | :debit
  accumulated_depreciation | "A65"     | "Accumulated depreciation"  | :assets          | :credit
  other_assets             | "A90"     | "Other assets"              | :assets          | :debit
  overdraft                | "L10"     | "Bank overdraft"            | :liabilities     | :credit
  payables                 | "L20"     | "Accounts payable"          | :liabilities     | :credit
  credit_cards             | "L25"     | "Credit cards"              | :liabilities     | :credit
  accrued                  | "L30"     | "Accrued liabilities"       | :liabilities     | :credit
  tax_payable              | "L40"     | "Taxes payable"             | :liabilities     | :credit
  customer_deposits        | "L50"     | "Customer deposits"         | :liabilities     | :credit
  short_term_debt          | "L60"     | "Short-term debt"           | :liabilities     | :credit
  long_term_debt           | "L70"     | "Long-term debt"            | :liabilities     | :credit
  other_liabilities        | "L90"     | "Other liabilities"         | :liabilities     | :credit
  capital                  | "Q10"     | "Contributed capital"       | :equity          | :credit
  retained_earnings        | "Q20"     | "Retained earnings"         | :equity          | :credit
  distributions            | "Q30"     | "Owner distributions"       | :equity          | :debit
  revenue                  | "R10"     | "Revenue"                   | :income          | :credit
  returns                  | "R20"     | "Returns and discounts"     | :income          | :debit
  other_income             | "R90"     | "Other income"              | :income          | :credit
  cost_of_sales            | "X10"     | "Cost of sales"             | :expenses        | :debit
  payroll                  | "X20"     | "Payroll and benefits"      | :expenses        | :debit
  occupancy                | "X30"     | "Rent and utilities"        | :expenses        | :debit
  marketing                | "X35"     | "Marketing"                 | :expenses        | :debit
  professional_fees        | "X40"     | "Professional fees"         | :expenses        | :debit
  insurance                | "X45"     | "Insurance"                 | :expenses        | :debit
  travel                   | "X50"     | "Travel and vehicles"       | :expenses        | :debit
  repairs                  | "X55"     | "Repairs and maintenance"   | :expenses        | :debit
  office                   | "X60"     | "Office and administration" | :expenses        | :debit
  depreciation             | "X70"     | "Depreciation"              | :expenses        | :debit
  interest                 | "X80"     | "Interest and bank fees"    | :expenses        | :debit
  taxes                    | "X85"     | "Taxes and licenses"        | :expenses        | :debit
  other_expenses           | "X90"     | "Other expenses"            | :expenses        | :debit
}

pub Category is Json
