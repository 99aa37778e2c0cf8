{"type":"choice","id":"c1","project":"app","passes":{"curl":40,"zlib":10}}
{"type":"choice","id":"c2","project":"curl","passes":{"zlib":25,"app":5}}
{"type":"details","id":"d1","project":"app","destination":"acct-app"}
{"type":"details","id":"d2","project":"curl","destination":"acct-curl"}
{"type":"gift","id":"g1","project":"app","amount":60.00,"donor":"Ann"}
{"type":"gift","id":"g2","project":"curl","amount":5.00}
{"type":"choice","id":"c3","project":"app","passes":{"zlib":20}}
{"type":"gift","id":"g3","project":"app","amount":10.00,"donor":"Bo"}
