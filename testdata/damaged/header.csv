source,section,date,act
