line,title,territory,medium,air_date,contract,contract_line
2,Ocean’s Eleven,FR,tv,2027-03-01,06647c840e31c867fded01ef876ea058,2
3,Işık,IT；DE,tv，svod,2027-03-01,06647c840e6c60ac2cdc65d53a60adb3,2
