section, source, date, act

1 § 1 , 1 § 2 ,2000-02-29,An Act
,,,
1 § 1,1 § 2,2000-02-29,An Act