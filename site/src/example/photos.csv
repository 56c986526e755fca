Caption,Date,People
The house on Alder Street,1966-08,Walter; Tom; Frank; Alice; Grace; Ruth
Fishing at Miller's Lake,1969,Walter; Tom; Frank
Tom and June's wedding,1975-06-14,Tom; June
Christmas at Ruth's,1981-12-25,Ruth; Tom; June; Ben; Beth
Grace and Emeka's garden,1983,Grace; Emeka; Chidi
Ruth's prize roses,1988-06,Ruth
Camping in the Sierras,1994-07,Frank; Marco; Lucia; Rosa
The golden anniversary,2000-09-09,Walter; Ruth
Ben and Priya's wedding,2005-05-21,Ben; Priya; Tom; June
Tom retires,2012,Tom; June
Asha's seventh birthday,2015-03-02,Ben; Asha; Kiran; Priya
The Reyeses at the beach,2017-07,Beth; Sofia; Mateo; Luis
The last reunion,2019-08-10,Walter; Ruth; Tom; June; Grace; Emeka; Frank; Rosa; Alice; Nils; Chidi; Helen; Ada; Obi; Sam; Theo; Marco; Dana; Nina; Erik
Kiran's first ski trip,2020-01,Ben; Kiran
Marco's new house,2023-04,Marco; Eli; Zoe; Dana
Seventy-five years together,2025-09-09,Walter; Ruth
Grace's graduation,1976-05,Walter; Grace; Ruth
Alice and Nils in the snow,1986-02,Alice; Nils
Cousins at the lake,1996-07,Ben; Beth; Sam; Chidi; Nneka; Paul; Erik; Karin
Nneka and Minh's wedding,2011-10-08,Grace; Nneka; Minh; Emeka
Nina's graduation,2017-05,Frank; Nina; Rosa
The Okafors hike the Dales,2018-04,Chidi; Ada; Obi; Helen
Lunar New Year dinner,2020-01-25,Nneka; Linh; Bao; Minh
Wren comes home,2020-11,Sam; Wren; Theo
Yara's first day of school,2021-09,Lucia; Yara; Omar
Midsummer picnic,2023-06-23,Erik; Liv; Axel; Maja
The Brennans by the sea,2024-08,Karin; Finn; Sean
Ruth's kitchen,,Ruth; Sofia; Asha
