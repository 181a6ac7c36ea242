# 2026 to 2027
replace finish=cherry with finish=walnut when top=laminate

replace legs=crank with legs=electric2 handset=memory when width=72in
replace legs=crank with legs=electric2 when family=corner
replace legs=crank with legs=electric
choose handset=memory when family=corner
