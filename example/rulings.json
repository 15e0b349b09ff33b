[
  {"posting": "P2", "degree": {"edition": "1998", "level": "bachelor", "code": "070702"}, "answer": "granted", "note": "电话确认"}
]
