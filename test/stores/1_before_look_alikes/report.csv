title,territory,medium,air_date
Ocean’s Eleven,FR,tv,2027-03-01
Işık,IT；DE,tv，svod,2027-03-01
IŞIK,DE,tv,2027-03-01
