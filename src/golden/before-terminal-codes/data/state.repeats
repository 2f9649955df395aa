НїрЌЎ7ЊBг/ЦЇГЫ•±м#*аҐ“ўидЊХw]Џп