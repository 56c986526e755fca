Name,Household,Descends from,Born
Walter Calloway,Walter & Ruth,,1928
Ruth Calloway,Walter & Ruth,,1931
Ida Calloway,Walter & Ruth,,1935
Tom Calloway,Tom & June,Walter & Ruth,1952
June Calloway,Tom & June,Walter & Ruth,1954
Ben Calloway,Ben & Priya,Tom & June,1977
Priya Rao,Ben & Priya,Tom & June,1979
Asha Calloway,Ben & Priya,Tom & June,2008
Kiran Calloway,Ben & Priya,Tom & June,2011
Beth Reyes,The Reyeses,Tom & June,1980
Luis Reyes,The Reyeses,Tom & June,1978
Sofia Reyes,The Reyeses,Tom & June,2009
Mateo Reyes,The Reyeses,Tom & June,2012
Sam Calloway,Sam & Theo,Tom & June,1984
Theo Marsh,Sam & Theo,Tom & June,1983
Wren Marsh,Sam & Theo,Tom & June,2020
Grace Okafor,Grace & Emeka,Walter & Ruth,1954
Emeka Okafor,Grace & Emeka,Walter & Ruth,1951
Chidi Okafor,The Okafors,Grace & Emeka,1979
Helen Okafor,The Okafors,Grace & Emeka,1981
Ada Okafor,The Okafors,Grace & Emeka,2010
Obi Okafor,The Okafors,Grace & Emeka,2013
Nneka Nguyen,The Nguyens,Grace & Emeka,1982
Minh Nguyen,The Nguyens,Grace & Emeka,1981
Linh Nguyen,The Nguyens,Grace & Emeka,2014
Bao Nguyen,The Nguyens,Grace & Emeka,2017
Frank Calloway,Frank & Rosa,Walter & Ruth,1957
Rosa Calloway,Frank & Rosa,Walter & Ruth,1959
Nina Calloway,Frank & Rosa,Walter & Ruth,1995
Marco Calloway,Marco & Dana,Frank & Rosa,1983
Dana Calloway,Marco & Dana,Frank & Rosa,1985
Eli Calloway,Marco & Dana,Frank & Rosa,2015
Zoe Calloway,Marco & Dana,Frank & Rosa,2018
Lucia Haddad,The Haddads,Frank & Rosa,1986
Omar Haddad,The Haddads,Frank & Rosa,1984
Yara Haddad,The Haddads,Frank & Rosa,2016
Noor Haddad,The Haddads,Frank & Rosa,2026
Paul Calloway,Paul & Kit,Frank & Rosa,1989
Kit Sato,Paul & Kit,Frank & Rosa,1990
Alice Lindqvist,Alice & Nils,Walter & Ruth,1961
Nils Lindqvist,Alice & Nils,Walter & Ruth,1958
Erik Lindqvist,Erik & Maja,Alice & Nils,1987
Maja Lindqvist,Erik & Maja,Alice & Nils,1988
Liv Lindqvist,Erik & Maja,Alice & Nils,2018
Axel Lindqvist,Erik & Maja,Alice & Nils,2021
Karin Brennan,The Brennans,Alice & Nils,1990
Sean Brennan,The Brennans,Alice & Nils,1989
Finn Brennan,The Brennans,Alice & Nils,2022
Orla Brennan,The Brennans,Alice & Nils,2026
