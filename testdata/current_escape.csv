section,source,date,act
1 § 1,,1950-01-01,An[2J Act
