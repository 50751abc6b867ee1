line,title,territory,medium,air_date,code,reason,unread_row
4,IŞIK,DE,tv,2027-03-01,unknown_title,there is no grant for this title,
