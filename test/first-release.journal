90e9edfb 1 {"id":"3910b38d-da5b-44ee-88c6-0bfba9cd5c14"}
3bdc225a 2 [{"record":{"type":"choice","id":"c1","project":"app","passes":{"curl":40.00,"zlib":10.00}}},{"record":{"type":"choice","id":"c2","project":"curl","passes":{"zlib":25.00,"app":5.00}}},{"record":{"type":"details","id":"d1","project":"app","destination":"acct-app"}},{"record":{"type":"details","id":"d2","project":"curl","destination":"acct-curl"}},{"record":{"type":"gift","id":"g1","project":"app","amount":60.00,"donor":"Ann"}},{"record":{"type":"gift","id":"g2","project":"curl","amount":5.00}},{"record":{"type":"choice","id":"c3","project":"app","passes":{"zlib":20.00}}},{"record":{"type":"gift","id":"g3","project":"app","amount":10.00,"donor":"Bo"}},"spread",{"open":{"project":"app","amount":38.48,"terms":{"fee":0.25,"max_fee_percent":2.00},"at":"2027-01-08T18:20:27.593580Z"}},{"open":{"project":"curl","amount":20.46,"terms":{"fee":0.25,"max_fee_percent":2.00},"at":"2027-01-08T18:20:27.593580Z"}}]
825bc5aa 3 [{"settle":{"project":"app","number":1,"outcome":{"paid":"tr_1"}}}]
55e28d97 4 [{"settle":{"project":"curl","number":1,"outcome":{"paid":"tr_2"}}}]
