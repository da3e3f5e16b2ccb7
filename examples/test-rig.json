{"online":"0-7","threads":[
{"id":1,"name":"systemd","process_id":1,"process_name":"systemd","ran":0,"waited":0,"allowed":"0-7"},
{"id":810,"name":"sensord","process_id":810,"process_name":"sensord","ran":0,"waited":0,"allowed":"0-1"},
{"id":811,"name":"can-rx","process_id":810,"process_name":"sensord","ran":610,"waited":290,"allowed":"0-1"},
{"id":812,"name":"strain-gauges","process_id":810,"process_name":"sensord","ran":560,"waited":290,"allowed":"0-1"},
{"id":920,"name":"logger","process_id":920,"process_name":"logger","ran":520,"waited":180,"allowed":"1-2"},
{"id":921,"name":"compress","process_id":920,"process_name":"logger","ran":780,"waited":170,"allowed":"1-2"},
{"id":1004,"name":"pto-control","process_id":1004,"process_name":"pto-control","ran":450,"waited":50,"allowed":"2"},
{"id":1100,"name":"camera","process_id":1100,"process_name":"camera","ran":800,"waited":10,"allowed":"3"},
{"id":1200,"name":"dashboard","process_id":1200,"process_name":"dashboard","ran":120,"waited":0,"allowed":"0-7"}
]}
