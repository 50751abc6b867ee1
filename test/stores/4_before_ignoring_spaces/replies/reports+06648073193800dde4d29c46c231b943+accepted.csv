line,title,territory,medium,air_date,contract,contract_line
2,SpiderMan,FR,tv,2027-06-01,066480731868f83037f52d6ec206d772,2
