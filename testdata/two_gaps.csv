section,source,date,act
5 § 9,6 § 1,1970-01-01,An[2J Act
5 § 9,6 § 2,1960-01-01,Act of 1960
