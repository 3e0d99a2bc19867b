# Three unequal books stay whole through lost messages, crashes and a cut link.
book server
book handset name=12 email=0 note=16 phones=2 ascii plain-numbers
book car name=8 company=0 email=0 note=0 phones=1 upper ascii
faults loss=30 duplicates=20 delay=5 crashes=10

add server zoe name="Zoë Núñez-Whitfield" company="Café Olé" phone="+1 (555) 010-0001" phone="+1 (555) 010-0002" phone="+1 (555) 010-0003"
add server sam name="Sam O'Neil" note="Call after six, never on Sundays" phone=555-0200
settle

# The handset's node crashes just after a write, and a person edits that card before it's back.
crash handset after-write
set server zoe company="Café Crème"
settle
change-phone handset zoe +15550100002 +15550109999
set handset sam note="Ring after six,"

# Meanwhile the car can only reach the handset's node.
cut server car
remove-phone car zoe "+1 (555) 010-0001"
settle
show

restart handset
mend server car
settle
