line,title,territory,medium,air_date,code,reason,unread_row
