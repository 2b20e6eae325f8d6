Juniper Street Bakery
Trial balance at December 31, 2026
Acct	Description	Debit	Credit
1000	Operating checking	48,215.37
1010	Payroll checking		1,284.16
1050	Till float	400.00
1200	Wholesale receivables	18,940.25
1300	Flour and dry goods inventory	7,655.80
1400	Prepaid insurance	2,150.00
1500	Ovens and mixers	126,400.00
1590	Accumulated depreciation		41,870.00
2000	Accounts payable		14,322.68
2100	Visa 4417		3,918.44
2200	Sales tax payable		2,764.09
2300	Accrued wages		5,410.00
2700	Harbor Credit Union loan		62,500.01
3000	Owner's capital		40,000.00
3100	Owner's draws	36,000.00
3900	Retained earnings	3,838.52
4000	Counter sales		342,118.90
4100	Wholesale		128,455.15
4900	Refunds and discounts	3,207.45
5000	Ingredients	131,580.62
5100	Boxes and bags	12,944.10
6000	Wages	158,730.55
6100	Rent	43,200.05
6150	Electricity	14,106.33
6300	Equipment repairs	4,388.70
6400	Van insurance	2,940.00
6500	Advertising	5,120.00
6600	Merchant fees	9,873.21
6800	Depreciation	12,640.00
9100	Ask Maria	312.48
	Total	642,643.43	642,643.43
