[
  {"id": "P1", "title": "软件开发", "rule": "any_degree", "majors": [
    {"level": "bachelor", "edition": "2020", "accept": ["0809"], "exclude": ["080903"]}
  ]},
  {"id": "P2", "title": "国土空间规划", "rule": "highest_degree", "majors": [
    {"level": "bachelor", "edition": "2012", "accept": ["070503", "081201"]}
  ]},
  {"id": "P3", "title": "信息技术教师", "rule": "every_level", "majors": [
    {"level": "bachelor", "edition": "2012", "accept": ["0809"]},
    {"level": "master", "edition": "2022", "accept": ["0812"]}
  ]}
]
