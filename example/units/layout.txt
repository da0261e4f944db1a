length 19
ending lf
marker add A
marker change C
marker remove D
field action 1-1 left space
field tenant 3-7 right 0
field code 9-14 right 0
field unit 16-19 left space

units unit
status Account Status
allow current
deny overdue
deny in lien
