section,source,date,act
26 § 30,,1984-07-18,Act of 1984
26 § 24,,1997-08-05,Act of 1997
26 § 41,26 § 30,1986-10-22,Act of 1986
26 § 24,vacated,2014-12-19,Repeal of 2014
