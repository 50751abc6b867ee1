line,title,territory,medium,air_date,code,reason,unread_row
3,Night  Train,New Zea land,pay tv,2027-06-01,unknown_title,there is no grant for this title,
