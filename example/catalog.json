{
  "editions": [
    {"edition": "1998", "levels": ["bachelor"], "subjects": [
      {"code": "07", "name": "理学", "subjects": [
        {"code": "0707", "name": "地理科学类", "subjects": [
          {"code": "070702", "name": "资源环境与城乡规划管理"}
        ]}
      ]},
      {"code": "08", "name": "工学", "subjects": [
        {"code": "0806", "name": "电气信息类", "subjects": [
          {"code": "080605", "name": "计算机科学与技术"},
          {"code": "080611W", "name": "软件工程"},
          {"code": "080613W", "name": "网络工程"},
          {"code": "080619W", "name": "计算机软件"}
        ]},
        {"code": "0809", "name": "测绘类", "subjects": [
          {"code": "080901", "name": "测绘工程"}
        ]}
      ]}
    ]},
    {"edition": "2012", "levels": ["bachelor"], "subjects": [
      {"code": "07", "name": "理学", "subjects": [
        {"code": "0705", "name": "地理科学类", "subjects": [
          {"code": "070502", "name": "自然地理与资源环境"},
          {"code": "070503", "name": "人文地理与城乡规划"}
        ]}
      ]},
      {"code": "08", "name": "工学", "subjects": [
        {"code": "0809", "name": "计算机类", "subjects": [
          {"code": "080901", "name": "计算机科学与技术"},
          {"code": "080902", "name": "软件工程"},
          {"code": "080903", "name": "网络工程"}
        ]},
        {"code": "0812", "name": "测绘类", "subjects": [
          {"code": "081201", "name": "测绘工程"}
        ]}
      ]}
    ]},
    {"edition": "2020", "levels": ["bachelor"], "subjects": [
      {"code": "07", "name": "理学", "subjects": [
        {"code": "0705", "name": "地理科学类", "subjects": [
          {"code": "070502", "name": "自然地理与资源环境"},
          {"code": "070503", "name": "人文地理与城乡规划"}
        ]}
      ]},
      {"code": "08", "name": "工学", "subjects": [
        {"code": "0809", "name": "计算机类", "subjects": [
          {"code": "080901", "name": "计算机科学与技术"},
          {"code": "080902", "name": "软件工程"},
          {"code": "080903", "name": "网络工程"},
          {"code": "080910T", "name": "数据科学与大数据技术"}
        ]},
        {"code": "0812", "name": "测绘类", "subjects": [
          {"code": "081201", "name": "测绘工程"}
        ]}
      ]}
    ]},
    {"edition": "2011", "levels": ["master", "doctor"], "subjects": [
      {"code": "08", "name": "工学", "subjects": [
        {"code": "0812", "name": "计算机科学与技术", "subjects": [
          {"code": "081201", "name": "计算机系统结构"}
        ]}
      ]}
    ]},
    {"edition": "2022", "levels": ["master", "doctor"], "subjects": [
      {"code": "08", "name": "工学", "subjects": [
        {"code": "0812", "name": "计算机科学与技术"}
      ]}
    ]}
  ],
  "mappings": [
    {"from": "1998", "to": "2012", "levels": ["bachelor"], "rows": [
      {"from": ["070702"], "to": ["070502", "070503"]},
      {"from": ["080605"], "to": ["080901"]},
      {"from": ["080611W", "080619W"], "to": ["080902"]},
      {"from": ["080613W"], "to": ["080903"]},
      {"from": ["080901"], "to": ["081201"]}
    ]},
    {"from": "2012", "to": "2020", "levels": ["bachelor"], "rows": [
      {"from": ["070502"], "to": ["070502"]},
      {"from": ["070503"], "to": ["070503"]},
      {"from": ["0809"], "to": ["0809"]},
      {"from": ["080901"], "to": ["080901"]},
      {"from": ["080902"], "to": ["080902"]},
      {"from": ["080903"], "to": ["080903"]},
      {"from": ["081201"], "to": ["081201"]}
    ]},
    {"from": "2011", "to": "2022", "levels": ["master", "doctor"], "rows": [
      {"from": ["0812"], "to": ["0812"]}
    ]}
  ]
}
