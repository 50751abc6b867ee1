line,title,territory,medium,air_date,contract,contract_line
2,Night Train,FR,tv,2027-03-01,06647d6919b5317b5cdd7afb65c719ae,2
