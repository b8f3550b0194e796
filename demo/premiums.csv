age,plan,smoker,region,exercise,premium
young,basic,never,rural,often,20
young,basic,never,rural,sometimes,20
young,basic,never,rural,rarely,20
young,basic,never,town,often,24
young,basic,never,town,sometimes,24
young,basic,never,town,rarely,24
young,basic,never,city,often,32
young,basic,never,city,sometimes,32
young,basic,never,city,rarely,32
young,basic,former,rural,often,20
young,basic,former,rural,sometimes,20
young,basic,former,rural,rarely,35
young,basic,former,town,often,24
young,basic,former,town,sometimes,24
young,basic,former,town,rarely,39
young,basic,former,city,often,32
young,basic,former,city,sometimes,32
young,basic,former,city,rarely,47
young,basic,current,rural,often,20
young,basic,current,rural,sometimes,35
young,basic,current,rural,rarely,60
young,basic,current,town,often,24
young,basic,current,town,sometimes,39
young,basic,current,town,rarely,64
young,basic,current,city,often,32
young,basic,current,city,sometimes,47
young,basic,current,city,rarely,72
young,plus,never,rural,often,45
young,plus,never,rural,sometimes,45
young,plus,never,rural,rarely,45
young,plus,never,town,often,49
young,plus,never,town,sometimes,49
young,plus,never,town,rarely,49
young,plus,never,city,often,57
young,plus,never,city,sometimes,57
young,plus,never,city,rarely,57
young,plus,former,rural,often,45
young,plus,former,rural,sometimes,45
young,plus,former,rural,rarely,60
young,plus,former,town,often,49
young,plus,former,town,sometimes,49
young,plus,former,town,rarely,64
young,plus,former,city,often,57
young,plus,former,city,sometimes,57
young,plus,former,city,rarely,72
young,plus,current,rural,often,45
young,plus,current,rural,sometimes,60
young,plus,current,rural,rarely,85
young,plus,current,town,often,49
young,plus,current,town,sometimes,64
young,plus,current,town,rarely,89
young,plus,current,city,often,57
young,plus,current,city,sometimes,72
young,plus,current,city,rarely,97
young,full,never,rural,often,90
young,full,never,rural,sometimes,90
young,full,never,rural,rarely,90
young,full,never,town,often,94
young,full,never,town,sometimes,94
young,full,never,town,rarely,94
young,full,never,city,often,102
young,full,never,city,sometimes,102
young,full,never,city,rarely,102
young,full,former,rural,often,90
young,full,former,rural,sometimes,90
young,full,former,rural,rarely,105
young,full,former,town,often,94
young,full,former,town,sometimes,94
young,full,former,town,rarely,109
young,full,former,city,often,102
young,full,former,city,sometimes,102
young,full,former,city,rarely,117
young,full,current,rural,often,90
young,full,current,rural,sometimes,105
young,full,current,rural,rarely,130
young,full,current,town,often,94
young,full,current,town,sometimes,109
young,full,current,town,rarely,134
young,full,current,city,often,102
young,full,current,city,sometimes,117
young,full,current,city,rarely,142
middle,basic,never,rural,often,20
middle,basic,never,rural,sometimes,20
middle,basic,never,rural,rarely,35
middle,basic,never,town,often,24
middle,basic,never,town,sometimes,24
middle,basic,never,town,rarely,39
middle,basic,never,city,often,32
middle,basic,never,city,sometimes,32
middle,basic,never,city,rarely,47
middle,basic,former,rural,often,20
middle,basic,former,rural,sometimes,35
middle,basic,former,rural,rarely,60
middle,basic,former,town,often,24
middle,basic,former,town,sometimes,39
middle,basic,former,town,rarely,64
middle,basic,former,city,often,32
middle,basic,former,city,sometimes,47
middle,basic,former,city,rarely,72
middle,basic,current,rural,often,35
middle,basic,current,rural,sometimes,60
middle,basic,current,rural,rarely,60
middle,basic,current,town,often,39
middle,basic,current,town,sometimes,64
middle,basic,current,town,rarely,64
middle,basic,current,city,often,47
middle,basic,current,city,sometimes,72
middle,basic,current,city,rarely,72
middle,plus,never,rural,often,45
middle,plus,never,rural,sometimes,45
middle,plus,never,rural,rarely,60
middle,plus,never,town,often,49
middle,plus,never,town,sometimes,49
middle,plus,never,town,rarely,64
middle,plus,never,city,often,57
middle,plus,never,city,sometimes,57
middle,plus,never,city,rarely,72
middle,plus,former,rural,often,45
middle,plus,former,rural,sometimes,60
middle,plus,former,rural,rarely,85
middle,plus,former,town,often,49
middle,plus,former,town,sometimes,64
middle,plus,former,town,rarely,89
middle,plus,former,city,often,57
middle,plus,former,city,sometimes,72
middle,plus,former,city,rarely,97
middle,plus,current,rural,often,60
middle,plus,current,rural,sometimes,85
middle,plus,current,rural,rarely,85
middle,plus,current,town,often,64
middle,plus,current,town,sometimes,89
middle,plus,current,town,rarely,89
middle,plus,current,city,often,72
middle,plus,current,city,sometimes,97
middle,plus,current,city,rarely,97
middle,full,never,rural,often,90
middle,full,never,rural,sometimes,90
middle,full,never,rural,rarely,105
middle,full,never,town,often,94
middle,full,never,town,sometimes,94
middle,full,never,town,rarely,109
middle,full,never,city,often,102
middle,full,never,city,sometimes,102
middle,full,never,city,rarely,117
middle,full,former,rural,often,90
middle,full,former,rural,sometimes,105
middle,full,former,rural,rarely,130
middle,full,former,town,often,94
middle,full,former,town,sometimes,109
middle,full,former,town,rarely,134
middle,full,former,city,often,102
middle,full,former,city,sometimes,117
middle,full,former,city,rarely,142
middle,full,current,rural,often,105
middle,full,current,rural,sometimes,130
middle,full,current,rural,rarely,130
middle,full,current,town,often,109
middle,full,current,town,sometimes,134
middle,full,current,town,rarely,134
middle,full,current,city,often,117
middle,full,current,city,sometimes,142
middle,full,current,city,rarely,142
senior,basic,never,rural,often,20
senior,basic,never,rural,sometimes,35
senior,basic,never,rural,rarely,60
senior,basic,never,town,often,24
senior,basic,never,town,sometimes,39
senior,basic,never,town,rarely,64
senior,basic,never,city,often,32
senior,basic,never,city,sometimes,47
senior,basic,never,city,rarely,72
senior,basic,former,rural,often,35
senior,basic,former,rural,sometimes,60
senior,basic,former,rural,rarely,60
senior,basic,former,town,often,39
senior,basic,former,town,sometimes,64
senior,basic,former,town,rarely,64
senior,basic,former,city,often,47
senior,basic,former,city,sometimes,72
senior,basic,former,city,rarely,72
senior,basic,current,rural,often,60
senior,basic,current,rural,sometimes,60
senior,basic,current,rural,rarely,60
senior,basic,current,town,often,64
senior,basic,current,town,sometimes,64
senior,basic,current,town,rarely,64
senior,basic,current,city,often,72
senior,basic,current,city,sometimes,72
senior,basic,current,city,rarely,72
senior,plus,never,rural,often,45
senior,plus,never,rural,sometimes,60
senior,plus,never,rural,rarely,85
senior,plus,never,town,often,49
senior,plus,never,town,sometimes,64
senior,plus,never,town,rarely,89
senior,plus,never,city,often,57
senior,plus,never,city,sometimes,72
senior,plus,never,city,rarely,97
senior,plus,former,rural,often,60
senior,plus,former,rural,sometimes,85
senior,plus,former,rural,rarely,85
senior,plus,former,town,often,64
senior,plus,former,town,sometimes,89
senior,plus,former,town,rarely,89
senior,plus,former,city,often,72
senior,plus,former,city,sometimes,97
senior,plus,former,city,rarely,97
senior,plus,current,rural,often,85
senior,plus,current,rural,sometimes,85
senior,plus,current,rural,rarely,85
senior,plus,current,town,often,89
senior,plus,current,town,sometimes,89
senior,plus,current,town,rarely,89
senior,plus,current,city,often,97
senior,plus,current,city,sometimes,97
senior,plus,current,city,rarely,97
senior,full,never,rural,often,90
senior,full,never,rural,sometimes,105
senior,full,never,rural,rarely,130
senior,full,never,town,often,94
senior,full,never,town,sometimes,109
senior,full,never,town,rarely,134
senior,full,never,city,often,102
senior,full,never,city,sometimes,117
senior,full,never,city,rarely,142
senior,full,former,rural,often,105
senior,full,former,rural,sometimes,130
senior,full,former,rural,rarely,130
senior,full,former,town,often,109
senior,full,former,town,sometimes,134
senior,full,former,town,rarely,134
senior,full,former,city,often,117
senior,full,former,city,sometimes,142
senior,full,former,city,rarely,142
senior,full,current,rural,often,130
senior,full,current,rural,sometimes,130
senior,full,current,rural,rarely,130
senior,full,current,town,often,134
senior,full,current,town,sometimes,134
senior,full,current,town,rarely,134
senior,full,current,city,often,
senior,full,current,city,sometimes,
senior,full,current,city,rarely,
