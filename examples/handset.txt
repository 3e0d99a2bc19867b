# A handset shortens a name and drops a third number, and none of that spreads back.
book server
book handset name=12 email=0 phones=2 upper plain-numbers

add server alex name="Alexandria Montgomery-Smythe" email=alex@example.com phone=555-0101 phone=555-0102 phone=555-0103
settle
change-phone handset alex 5550102 5550199
settle
