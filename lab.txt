# name          lifetime  cost
hood-airflow          20     3
duct-pressure         33     4
room-pressure         50     6
filter-drop          170     9
