[
  {"id": "S1", "name": "王芳", "degrees": [{"level": "bachelor", "edition": "1998", "code": "080619W"}]},
  {"id": "S2", "name": "李强", "degrees": [{"level": "bachelor", "edition": "1998", "code": "070702"}]},
  {"id": "S3", "name": "张敏", "degrees": [{"level": "bachelor", "edition": "1998", "code": "080901"}]},
  {"id": "S4", "name": "刘洋", "degrees": [{"level": "bachelor", "edition": "2012", "code": "080903"}]},
  {"id": "S5", "name": "陈静", "degrees": [
    {"level": "bachelor", "edition": "2020", "code": "080910T"},
    {"level": "master", "edition": "2011", "code": "081201"}
  ]}
]
