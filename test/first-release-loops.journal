9a5cc12e 1 {"id":"725ee456-f309-4cc3-a3c6-f595ac6a8e57"}
e090916a 2 [{"record":{"type":"choice","id":"r1","project":"slow1","passes":{"slow2":100.00}}},{"record":{"type":"choice","id":"r2","project":"slow2","passes":{"slow1":99.99,"drain":0.01}}},{"record":{"type":"gift","id":"r3","project":"slow1","amount":1000.00,"donor":"Ann"}},"spread"]
8886031c 3 [{"record":{"type":"choice","id":"r4","project":"feeder","passes":{"ring2":60.00,"selfish":15.00}}},{"record":{"type":"choice","id":"r5","project":"ring1","passes":{"ring2":100.00}}},{"record":{"type":"choice","id":"r6","project":"ring2","passes":{"ring1":70.00,"ring2":30.00}}},{"record":{"type":"choice","id":"r7","project":"selfish","passes":{"selfish":100.00}}},{"record":{"type":"gift","id":"r8","project":"feeder","amount":10.01}},{"record":{"type":"gift","id":"r9","project":"ring1","amount":3.00,"donor":"Bo"}},"spread"]
6dd74e40 4 [{"record":{"type":"choice","id":"r10","project":"app","passes":{"zlib":33.33,"curl":33.33,"ssl":33.33}}},{"record":{"type":"choice","id":"r11","project":"curl","passes":{"zlib":12.50,"ssl":40.01,"app":7.00}}},{"record":{"type":"choice","id":"r12","project":"ssl","passes":{"curl":0.03,"zlib":61.00,"ssl":9.00}}},{"record":{"type":"choice","id":"r13","project":"zlib","passes":{"app":99.00}}},{"record":{"type":"gift","id":"r14","project":"app","amount":0.01}},{"record":{"type":"gift","id":"r15","project":"curl","amount":77.77,"donor":"Cy"}},{"record":{"type":"gift","id":"r16","project":"ssl","amount":19.99,"donor":"Ann"}},{"record":{"type":"details","id":"r17","project":"curl","destination":"closed"}},{"record":{"type":"details","id":"r18","project":"ssl","destination":"acct-ssl"}},"spread",{"open":{"project":"curl","amount":53.61,"terms":{"fee":0.25,"max_fee_percent":2.00},"at":"2027-01-08T21:54:59.900291Z"}},{"open":{"project":"ssl","amount":42.05,"terms":{"fee":0.25,"max_fee_percent":2.00},"at":"2027-01-08T21:54:59.900291Z"}}]
73445cd1 5 [{"settle":{"project":"curl","number":1,"outcome":{"refused":"account closed"}}}]
1405e72c 6 [{"settle":{"project":"ssl","number":1,"outcome":{"paid":"tr_1"}}}]
21e69ed2 7 [{"record":{"type":"choice","id":"r19","project":"zlib","passes":{}}},{"record":{"type":"gift","id":"r20","project":"app","amount":40.00,"donor":"Bo"}},{"record":{"type":"gift","id":"r21","project":"curl","amount":1.00}},{"record":{"type":"details","id":"r22","project":"ssl"}},{"record":{"type":"details","id":"r23","project":"curl","destination":"acct-curl"}},"spread",{"open":{"project":"curl","amount":59.51,"terms":{"fee":0.30,"max_fee_percent":2.00},"at":"2027-01-08T21:54:59.927967Z"}}]
090886f9 8 [{"settle":{"project":"curl","number":2,"outcome":{"paid":"tr_2"}}}]
ffb90735 9 [{"record":{"type":"gift","id":"r24","project":"curl","amount":30.00,"donor":"Zoë \"Z\""}},{"record":{"type":"gift","id":"r25","project":"ssl","amount":90.00}},{"record":{"type":"gift","id":"r26","project":"curl","amount":2.50,"donor":"Ann"}},{"record":{"type":"gift","id":"r27","project":"app","amount":5.00}},{"record":{"type":"details","id":"r28","project":"curl","destination":"stuck"}},"spread",{"open":{"project":"curl","amount":13.93,"terms":{"fee":0.25,"max_fee_percent":2.00},"at":"2027-01-08T21:54:59.944213Z"}}]
