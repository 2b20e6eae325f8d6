Code;Account;Closing balance;Prior year
110;Business bank account;61.480,12;53.488,00
120;Trade debtors;27.315,00;23.764,00
125;Debtors: Halvorsen;4.200,00-;3.654,00-
150;Computer equipment;18.900,00;16.443,00
210;Trade creditors;6.118,40-;5.323,00-
220;VAT;1.935,77;1.684,00
300;Share capital;25.000,00-;21.750,00-
310;Retained earnings;9.445,04-;8.217,00-
800;Design revenue;214.760,50-;186.842,00-
810;Interest income;388,09-;338,00-
600;Salaries;112.400,00;97.788,00
610;Studio rent;21.600,00;18.792,00
620;Software;7.584,30;6.833,00
630;Travel;5.126,84;4.460,00
640;Legal fees;3.300,00;2.871,00
