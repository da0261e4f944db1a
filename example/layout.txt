# Each record is 40 columns, followed by CR LF.
length 40
ending crlf

marker add    A
marker change C
marker remove D

#     name    columns  aligned  padded with
field action  1        left     space
field tenant  3-7      right    0
field code    9-14     right    0
field unit    16-19    left     space
field name    21-40    left     space
