{"online":"0-3","threads":[
{"id":5422,"name":"reader","process_id":5422,"process_name":"reader","ran":481,"waited":487,"allowed":"1"},
{"id":5861,"name":"logger","process_id":5861,"process_name":"logger","ran":510,"waited":490,"allowed":"1"}
]}
{"online":"0-3","threads":[
{"id":5422,"name":"reader","process_id":5422,"process_name":"reader","ran":520,"waited":310,"allowed":"1"},
{"id":5861,"name":"logger","process_id":5861,"process_name":"logger","ran":380,"waited":300,"allowed":"1"}
]}
{"online":"0-3","threads":[
{"id":5422,"name":"reader","process_id":5422,"process_name":"reader","ran":600,"waited":0,"allowed":"1"},
{"id":5861,"name":"logger","process_id":5861,"process_name":"logger","ran":0,"waited":0,"allowed":"1"}
]}
{"online":"0-3","threads":[
{"id":5422,"name":"reader","process_id":5422,"process_name":"reader","ran":598,"waited":2,"allowed":"1"},
{"id":5861,"name":"logger","process_id":5861,"process_name":"logger","ran":0,"waited":0,"allowed":"1"}
]}
{"online":"0-3","threads":[
{"id":5422,"name":"reader","process_id":5422,"process_name":"reader","ran":601,"waited":0,"allowed":"1"},
{"id":5861,"name":"logger","process_id":5861,"process_name":"logger","ran":0,"waited":0,"allowed":"1"}
]}
{"online":"0-3","threads":[
{"id":5422,"name":"reader","process_id":5422,"process_name":"reader","ran":490,"waited":440,"allowed":"1"},
{"id":5861,"name":"logger","process_id":5861,"process_name":"logger","ran":500,"waited":470,"allowed":"1"}
]}
