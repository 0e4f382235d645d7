order_id,price,weight,zip
9007199254740992,19.99,0.5,02134
9007199254740993,1250.00,12.25,2134
9007199254741001,167772.17,,90210
