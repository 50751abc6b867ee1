line,title,territory,medium,air_date,contract,contract_line
2,Night Train,FR,tv,2027-03-01,06647e105061014be85cf3696b4068d0,2
