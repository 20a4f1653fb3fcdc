First Power-Up Record, SHA-256 3d63a343d0e2d95cc1550594a415793ab70453109e931947a5c3a91d1feab167
{"accession":"M/7","plan":{"name":"Marlowe 64","summary":"1984 · three rails · 9 V DC","parts":[{"label":"W1","name":"power lead","shape":"lead","place":{"x":6,"y":42,"width":48,"height":22}},{"label":"J1","name":"power socket","shape":"connector","place":{"x":62,"y":36,"width":38,"height":34}},{"label":"C1","name":"inlet capacitor","shape":"capacitor","place":{"x":116,"y":33,"width":40,"height":40}},{"label":"VR1","name":"5 V regulator","shape":"regulator","place":{"x":174,"y":26,"width":62,"height":52}},{"label":"C2","name":"5 V capacitor","shape":"capacitor","place":{"x":254,"y":37,"width":32,"height":32}},{"label":"T1","name":"converter coil","shape":"coil","place":{"x":308,"y":30,"width":46,"height":46}},{"label":"C3","name":"12 V capacitor","shape":"capacitor","place":{"x":374,"y":37,"width":32,"height":32}},{"label":"C4","name":"−5 V capacitor","shape":"capacitor","place":{"x":422,"y":37,"width":32,"height":32}},{"label":"U1","name":"processor","shape":"chip","place":{"x":80,"y":116,"width":140,"height":36}},{"label":"X1","name":"crystal","shape":"crystal","place":{"x":242,"y":121,"width":48,"height":26}},{"label":"U2","name":"video chip","shape":"chip","place":{"x":312,"y":116,"width":140,"height":36}},{"label":"B1","name":"clock battery","shape":"battery","place":{"x":80,"y":184,"width":72,"height":34}},{"label":"U3","name":"system ROM","shape":"chip","place":{"x":178,"y":183,"width":104,"height":36}},{"label":"J2","name":"keyboard socket","shape":"connector","place":{"x":328,"y":188,"width":124,"height":26}},{"label":"U4","name":"first RAM chip","shape":"chip","place":{"x":80,"y":258,"width":76,"height":28}},{"label":"U5","name":"second RAM chip","shape":"chip","place":{"x":172,"y":258,"width":76,"height":28}},{"label":"U6","name":"third RAM chip","shape":"chip","place":{"x":284,"y":258,"width":76,"height":28}},{"label":"U7","name":"fourth RAM chip","shape":"chip","place":{"x":376,"y":258,"width":76,"height":28}}],"steps":[{"number":"1.1","section":"inspection","title":"Battery and the board around it","instructions":"With everything unplugged, hold a lamp low across B1. A leak creeps along tracks, so follow them as far as U3. Wear gloves and eye protection.","power":"unpowered","needs":[],"relies_on":["B1","U3"],"verifies":[],"checklist":["No crust or fur on B1","Nearby tracks are bright and unbroken","No green on the pins of U3"],"gauges":[],"minutes":"AA=="},{"number":"1.2","section":"inspection","title":"Capacitors","instructions":"Look at each capacitor from above and from the side: C1, C2, C3, C4.","power":"unpowered","needs":[],"relies_on":["C1","C2","C3","C4"],"verifies":[],"checklist":["Tops are flat and sleeves are whole","No stain or dull solder underneath"],"gauges":[],"minutes":"AA=="},{"number":"1.3","section":"inspection","title":"Sockets and solder joints","instructions":"Turn the board over, and put a magnifier on the joints that take the most strain: J1, J2, X1.","power":"unpowered","needs":[],"relies_on":["J1","J2","X1"],"verifies":[],"checklist":["No cracked joint or solder bridge","No loose screw or wire clipping"],"gauges":[],"minutes":"AA=="},{"number":"2.1","section":"shorts","title":"Inlet to ground","instructions":"With no supply connected, set the meter to ohms. Put the black probe on ground and the red on the center pin of J1, and wait for the reading to settle.","power":"unpowered","needs":["1.1","1.2","1.3"],"relies_on":["J1","C1","VR1","T1"],"verifies":[],"checklist":[],"gauges":[{"name":"Inlet to ground","unit":"ohms","usual_limits":{"low":300.000,"high":5000.000},"suspects":["J1","C1","VR1","T1"]}],"minutes":"AA=="},{"number":"2.2","section":"shorts","title":"+5 V to ground","instructions":"With no supply connected, set the meter to ohms. Put the black probe on ground and the red on the positive leg of C2, and wait for the reading to settle.","power":"unpowered","needs":["1.1","1.2","1.3"],"relies_on":["VR1","C2"],"verifies":[],"checklist":[],"gauges":[{"name":"+5 V to ground","unit":"ohms","usual_limits":{"low":40.000,"high":600.000},"suspects":["VR1","C2"]}],"minutes":"AA=="},{"number":"2.3","section":"shorts","title":"+12 V to ground","instructions":"With no supply connected, set the meter to ohms. Put the black probe on ground and the red on the positive leg of C3, and wait for the reading to settle.","power":"unpowered","needs":["1.1","1.2","1.3"],"relies_on":["U4","U5","U6","U7","T1","C3"],"verifies":[],"checklist":[],"gauges":[{"name":"+12 V to ground","unit":"ohms","usual_limits":{"low":200.000,"high":4000.000},"suspects":["U4","U5","U6","U7","T1","C3"]}],"minutes":"AA=="},{"number":"2.4","section":"shorts","title":"−5 V to ground","instructions":"With no supply connected, set the meter to ohms. Put the black probe on ground and the red on the negative leg of C4, and wait for the reading to settle.","power":"unpowered","needs":["1.1","1.2","1.3"],"relies_on":["U4","U5","U6","U7","T1","C4"],"verifies":[],"checklist":[],"gauges":[{"name":"−5 V to ground","unit":"ohms","usual_limits":{"low":200.000,"high":4000.000},"suspects":["U4","U5","U6","U7","T1","C4"]}],"minutes":"AA=="},{"number":"3.1","section":"supply","title":"Voltage and polarity at the plug","instructions":"Set the bench supply to 9.0 V with a 1.5 A limit. Connect lead W1 to a dummy load of 8.2 Ω, 25 W, and not to the machine. Put the red probe on the plug's center.","power":"dummy_load","needs":[],"relies_on":["W1"],"verifies":[],"checklist":[],"gauges":[{"name":"Voltage at the plug","unit":"volts","usual_limits":{"low":8.700,"high":9.300},"suspects":["W1"]}],"minutes":"AA=="},{"number":"3.2","section":"supply","title":"Ten minutes into the dummy load","instructions":"Stand the load on something that won't scorch. A supply or lead that sags as it warms will show it here, where no chip can be hurt.","power":"dummy_load","needs":["3.1"],"relies_on":["W1"],"verifies":[],"checklist":[],"gauges":[{"name":"Voltage at the plug","unit":"volts","usual_limits":{"low":8.700,"high":9.300},"suspects":["W1"]},{"name":"Load current","unit":"milliamps","usual_limits":{"low":1000.000,"high":1200.000},"suspects":["W1"]},{"name":"Plug warmth","unit":"celsius","usual_limits":{"low":5.000,"high":40.000},"suspects":["W1"]}],"minutes":"AAIFCg=="},{"number":"4.1","section":"chips","title":"Reseat the logic bank","instructions":"With the supply unplugged and a wrist strap on, ease out and refit these chips only, one at a time: U1, U2, U3.","power":"unpowered","needs":["1.1","1.2","1.3","2.1","2.2","2.3","2.4"],"relies_on":["U1","U2","U3"],"verifies":[],"checklist":["Pins are clean, and none is bent under","Each notch matches the diagram"],"gauges":[],"minutes":"AA=="},{"number":"4.2","section":"chips","title":"Reseat RAM bank A","instructions":"With the supply unplugged and a wrist strap on, ease out and refit these chips only, one at a time: U4, U5.","power":"unpowered","needs":["1.1","1.2","1.3","2.1","2.2","2.3","2.4","4.1"],"relies_on":["U4","U5"],"verifies":[],"checklist":["Pins are clean, and none is bent under","Each notch matches the diagram"],"gauges":[],"minutes":"AA=="},{"number":"4.3","section":"chips","title":"Reseat RAM bank B","instructions":"With the supply unplugged and a wrist strap on, ease out and refit these chips only, one at a time: U6, U7.","power":"unpowered","needs":["1.1","1.2","1.3","2.1","2.2","2.3","2.4","4.1","4.2"],"relies_on":["U6","U7"],"verifies":[],"checklist":["Pins are clean, and none is bent under","Each notch matches the diagram"],"gauges":[],"minutes":"AA=="},{"number":"4.4","section":"chips","title":"No short after reseating","instructions":"A bent pin or a reversed chip can short the rail. With no supply connected, measure from +5 V, +12 V and then −5 V to ground once more.","power":"unpowered","needs":["1.1","1.2","1.3","2.1","2.2","2.3","2.4","4.1","4.2","4.3"],"relies_on":["U1","U2","U3","U4","U5","U6","U7"],"verifies":["4.1","4.2","4.3"],"checklist":[],"gauges":[{"name":"+5 V to ground, reseated","unit":"ohms","usual_limits":{"low":40.000,"high":600.000},"suspects":["U1","U2","U3","U4","U5","U6","U7"]},{"name":"+12 V to ground, reseated","unit":"ohms","usual_limits":{"low":200.000,"high":4000.000},"suspects":["U4","U5","U6","U7"]},{"name":"−5 V to ground, reseated","unit":"ohms","usual_limits":{"low":200.000,"high":4000.000},"suspects":["U4","U5","U6","U7"]}],"minutes":"AA=="},{"number":"5.1","section":"first_power","title":"Current and rails","instructions":"Set the supply to 9.0 V with a 1.5 A limit, and move lead W1 to the machine. Keep one hand on the output switch, and read the current first.","power":"board","needs":["1.1","1.2","1.3","2.1","2.2","2.3","2.4","3.1","3.2","4.1","4.2","4.3","4.4"],"relies_on":["U1","U2","U3","U4","U5","U6","U7","W1","J1","C1","VR1","C2","T1","C3","C4"],"verifies":[],"checklist":[],"gauges":[{"name":"Supply current","unit":"milliamps","usual_limits":{"low":800.000,"high":1150.000},"suspects":["U4","U5","U6","U7"]},{"name":"−5 V rail","unit":"volts","usual_limits":{"low":-5.500,"high":-4.500},"suspects":["T1","C4"]},{"name":"+5 V rail","unit":"volts","usual_limits":{"low":4.750,"high":5.250},"suspects":["VR1","C2"]},{"name":"+12 V rail","unit":"volts","usual_limits":{"low":11.400,"high":12.600},"suspects":["T1","C3"]}],"minutes":"AA=="},{"number":"5.2","section":"first_power","title":"The clock is running","instructions":"Clip a frequency counter or a scope to pin 37 of U1 before you switch on, so that the probe can't slip.","power":"board","needs":["1.1","1.2","1.3","2.1","2.2","2.3","2.4","3.1","3.2","4.1","4.2","4.3","4.4","5.1"],"relies_on":["X1","U2","U1"],"verifies":[],"checklist":[],"gauges":[{"name":"Processor clock","unit":"megahertz","usual_limits":{"low":1.980,"high":2.020},"suspects":["X1","U2","U1"]}],"minutes":"AA=="},{"number":"6.1","section":"soak","title":"Warm soak","instructions":"Leave the lid off and stay at the bench. Tired parts often behave when they're cold, so watch for a reading that keeps moving.","power":"board","needs":["1.1","1.2","1.3","2.1","2.2","2.3","2.4","3.1","3.2","4.1","4.2","4.3","4.4","5.1","5.2"],"relies_on":["W1","J1","C1","VR1","C2","T1","C3","C4","U1","X1","U2","B1","U3","J2","U4","U5","U6","U7"],"verifies":[],"checklist":[],"gauges":[{"name":"+12 V rail","unit":"volts","usual_limits":{"low":11.400,"high":12.600},"suspects":["T1","C3"]},{"name":"Supply current","unit":"milliamps","usual_limits":{"low":800.000,"high":1150.000},"suspects":["U4","U5","U6","U7"]},{"name":"U6 warmth","unit":"celsius","usual_limits":{"low":5.000,"high":55.000},"suspects":["U6"]}],"minutes":"AAUKFB4="},{"number":"6.2","section":"soak","title":"First words","instructions":"Connect the keyboard and a monitor, and then switch on.","power":"board","needs":["1.1","1.2","1.3","2.1","2.2","2.3","2.4","3.1","3.2","4.1","4.2","4.3","4.4","5.1","5.2","6.1"],"relies_on":["U1","U2","U3","U4","U5","U6","U7","X1","J2"],"verifies":[],"checklist":["The screen shows “MARLOWE 64 READY”","Each key that's pressed appears once"],"gauges":[],"minutes":"AA=="}]},"pace":"real","log":[{"at":"2026-11-14T10:04:00.000Z","event":{"attempt":{"step":"1.1","started":"2026-11-14T10:04:00.000Z","readings":[],"outcome":"passed"}}},{"at":"2026-11-14T10:08:00.000Z","event":{"attempt":{"step":"1.2","started":"2026-11-14T10:08:00.000Z","readings":[],"outcome":"passed"}}},{"at":"2026-11-14T10:12:00.000Z","event":{"attempt":{"step":"1.3","started":"2026-11-14T10:12:00.000Z","readings":[],"outcome":"passed"}}},{"at":"2026-11-14T10:16:00.000Z","event":{"attempt":{"step":"2.1","started":"2026-11-14T10:16:00.000Z","readings":[{"prompt":{"gauge":{"name":"Inlet to ground","unit":"ohms","usual_limits":{"low":300.000,"high":5000.000},"suspects":["J1","C1","VR1","T1"]},"minute":0},"value":2140.000,"limits":{"low":300.000,"high":5000.000},"at":"2026-11-14T10:16:00.000Z"}],"outcome":"passed"}}},{"at":"2026-11-14T10:20:00.000Z","event":{"attempt":{"step":"2.2","started":"2026-11-14T10:20:00.000Z","readings":[{"prompt":{"gauge":{"name":"+5 V to ground","unit":"ohms","usual_limits":{"low":40.000,"high":600.000},"suspects":["VR1","C2"]},"minute":0},"value":212.000,"limits":{"low":40.000,"high":600.000},"at":"2026-11-14T10:20:00.000Z"}],"outcome":"passed"}}},{"at":"2026-11-14T10:24:00.000Z","event":{"attempt":{"step":"2.3","started":"2026-11-14T10:24:00.000Z","readings":[{"prompt":{"gauge":{"name":"+12 V to ground","unit":"ohms","usual_limits":{"low":200.000,"high":4000.000},"suspects":["U4","U5","U6","U7","T1","C3"]},"minute":0},"value":640.000,"limits":{"low":200.000,"high":4000.000},"at":"2026-11-14T10:24:00.000Z"}],"outcome":"passed"}}},{"at":"2026-11-14T10:28:00.000Z","event":{"attempt":{"step":"2.4","started":"2026-11-14T10:28:00.000Z","readings":[{"prompt":{"gauge":{"name":"−5 V to ground","unit":"ohms","usual_limits":{"low":200.000,"high":4000.000},"suspects":["U4","U5","U6","U7","T1","C4"]},"minute":0},"value":1870.000,"limits":{"low":200.000,"high":4000.000},"at":"2026-11-14T10:28:00.000Z"}],"outcome":"passed"}}},{"at":"2026-11-14T10:32:00.000Z","event":{"attempt":{"step":"3.1","started":"2026-11-14T10:32:00.000Z","readings":[{"prompt":{"gauge":{"name":"Voltage at the plug","unit":"volts","usual_limits":{"low":8.700,"high":9.300},"suspects":["W1"]},"minute":0},"value":9.020,"limits":{"low":8.700,"high":9.300},"at":"2026-11-14T10:32:00.000Z"}],"outcome":"passed"}}},{"at":"2026-11-14T10:46:00.000Z","event":{"attempt":{"step":"3.2","started":"2026-11-14T10:36:00.000Z","readings":[{"prompt":{"gauge":{"name":"Voltage at the plug","unit":"volts","usual_limits":{"low":8.700,"high":9.300},"suspects":["W1"]},"minute":0},"value":9.020,"limits":{"low":8.700,"high":9.300},"at":"2026-11-14T10:36:00.000Z"},{"prompt":{"gauge":{"name":"Load current","unit":"milliamps","usual_limits":{"low":1000.000,"high":1200.000},"suspects":["W1"]},"minute":0},"value":1101.000,"limits":{"low":1000.000,"high":1200.000},"at":"2026-11-14T10:36:00.000Z"},{"prompt":{"gauge":{"name":"Plug warmth","unit":"celsius","usual_limits":{"low":5.000,"high":40.000},"suspects":["W1"]},"minute":0},"value":19.000,"limits":{"low":5.000,"high":40.000},"at":"2026-11-14T10:36:00.000Z"},{"prompt":{"gauge":{"name":"Voltage at the plug","unit":"volts","usual_limits":{"low":8.700,"high":9.300},"suspects":["W1"]},"minute":2},"value":9.010,"limits":{"low":8.700,"high":9.300},"at":"2026-11-14T10:38:00.000Z"},{"prompt":{"gauge":{"name":"Load current","unit":"milliamps","usual_limits":{"low":1000.000,"high":1200.000},"suspects":["W1"]},"minute":2},"value":1097.000,"limits":{"low":1000.000,"high":1200.000},"at":"2026-11-14T10:38:00.000Z"},{"prompt":{"gauge":{"name":"Plug warmth","unit":"celsius","usual_limits":{"low":5.000,"high":40.000},"suspects":["W1"]},"minute":2},"value":21.000,"limits":{"low":5.000,"high":40.000},"at":"2026-11-14T10:38:00.000Z"},{"prompt":{"gauge":{"name":"Voltage at the plug","unit":"volts","usual_limits":{"low":8.700,"high":9.300},"suspects":["W1"]},"minute":5},"value":8.990,"limits":{"low":8.700,"high":9.300},"at":"2026-11-14T10:41:00.000Z"},{"prompt":{"gauge":{"name":"Load current","unit":"milliamps","usual_limits":{"low":1000.000,"high":1200.000},"suspects":["W1"]},"minute":5},"value":1094.000,"limits":{"low":1000.000,"high":1200.000},"at":"2026-11-14T10:41:00.000Z"},{"prompt":{"gauge":{"name":"Plug warmth","unit":"celsius","usual_limits":{"low":5.000,"high":40.000},"suspects":["W1"]},"minute":5},"value":23.000,"limits":{"low":5.000,"high":40.000},"at":"2026-11-14T10:41:00.000Z"},{"prompt":{"gauge":{"name":"Voltage at the plug","unit":"volts","usual_limits":{"low":8.700,"high":9.300},"suspects":["W1"]},"minute":10},"value":8.990,"limits":{"low":8.700,"high":9.300},"at":"2026-11-14T10:46:00.000Z"},{"prompt":{"gauge":{"name":"Load current","unit":"milliamps","usual_limits":{"low":1000.000,"high":1200.000},"suspects":["W1"]},"minute":10},"value":1092.000,"limits":{"low":1000.000,"high":1200.000},"at":"2026-11-14T10:46:00.000Z"},{"prompt":{"gauge":{"name":"Plug warmth","unit":"celsius","usual_limits":{"low":5.000,"high":40.000},"suspects":["W1"]},"minute":10},"value":24.000,"limits":{"low":5.000,"high":40.000},"at":"2026-11-14T10:46:00.000Z"}],"outcome":"passed"}}},{"at":"2026-11-14T10:50:00.000Z","event":{"attempt":{"step":"4.1","started":"2026-11-14T10:50:00.000Z","readings":[],"outcome":"passed"}}},{"at":"2026-11-14T10:54:00.000Z","event":{"attempt":{"step":"4.2","started":"2026-11-14T10:54:00.000Z","readings":[],"outcome":"passed"}}},{"at":"2026-11-14T10:58:00.000Z","event":{"attempt":{"step":"4.3","started":"2026-11-14T10:58:00.000Z","readings":[],"outcome":"passed"}}},{"at":"2026-11-14T11:02:00.000Z","event":{"attempt":{"step":"4.4","started":"2026-11-14T11:02:00.000Z","readings":[{"prompt":{"gauge":{"name":"+5 V to ground, reseated","unit":"ohms","usual_limits":{"low":40.000,"high":600.000},"suspects":["U1","U2","U3","U4","U5","U6","U7"]},"minute":0},"value":208.000,"limits":{"low":40.000,"high":600.000},"at":"2026-11-14T11:02:00.000Z"},{"prompt":{"gauge":{"name":"+12 V to ground, reseated","unit":"ohms","usual_limits":{"low":200.000,"high":4000.000},"suspects":["U4","U5","U6","U7"]},"minute":0},"value":635.000,"limits":{"low":200.000,"high":4000.000},"at":"2026-11-14T11:02:00.000Z"},{"prompt":{"gauge":{"name":"−5 V to ground, reseated","unit":"ohms","usual_limits":{"low":200.000,"high":4000.000},"suspects":["U4","U5","U6","U7"]},"minute":0},"value":1860.000,"limits":{"low":200.000,"high":4000.000},"at":"2026-11-14T11:02:00.000Z"}],"outcome":"passed"}}},{"at":"2026-11-14T11:06:00.000Z","event":{"attempt":{"step":"5.1","started":"2026-11-14T11:06:00.000Z","readings":[{"prompt":{"gauge":{"name":"Supply current","unit":"milliamps","usual_limits":{"low":800.000,"high":1150.000},"suspects":["U4","U5","U6","U7"]},"minute":0},"value":985.000,"limits":{"low":800.000,"high":1150.000},"at":"2026-11-14T11:06:00.000Z"},{"prompt":{"gauge":{"name":"−5 V rail","unit":"volts","usual_limits":{"low":-5.500,"high":-4.500},"suspects":["T1","C4"]},"minute":0},"value":-5.040,"limits":{"low":-5.500,"high":-4.500},"at":"2026-11-14T11:06:00.000Z"},{"prompt":{"gauge":{"name":"+5 V rail","unit":"volts","usual_limits":{"low":4.750,"high":5.250},"suspects":["VR1","C2"]},"minute":0},"value":5.020,"limits":{"low":4.750,"high":5.250},"at":"2026-11-14T11:06:00.000Z"},{"prompt":{"gauge":{"name":"+12 V rail","unit":"volts","usual_limits":{"low":11.400,"high":12.600},"suspects":["T1","C3"]},"minute":0},"value":11.920,"limits":{"low":11.400,"high":12.600},"at":"2026-11-14T11:06:00.000Z"}],"outcome":"passed"}}},{"at":"2026-11-14T11:10:00.000Z","event":{"attempt":{"step":"5.2","started":"2026-11-14T11:10:00.000Z","readings":[{"prompt":{"gauge":{"name":"Processor clock","unit":"megahertz","usual_limits":{"low":1.980,"high":2.020},"suspects":["X1","U2","U1"]},"minute":0},"value":2.000,"limits":{"low":1.980,"high":2.020},"at":"2026-11-14T11:10:00.000Z"}],"outcome":"passed"}}},{"at":"2026-11-14T11:34:00.000Z","event":{"attempt":{"step":"6.1","started":"2026-11-14T11:14:00.000Z","readings":[{"prompt":{"gauge":{"name":"+12 V rail","unit":"volts","usual_limits":{"low":11.400,"high":12.600},"suspects":["T1","C3"]},"minute":0},"value":11.940,"limits":{"low":11.400,"high":12.600},"at":"2026-11-14T11:14:00.000Z"},{"prompt":{"gauge":{"name":"Supply current","unit":"milliamps","usual_limits":{"low":800.000,"high":1150.000},"suspects":["U4","U5","U6","U7"]},"minute":0},"value":982.000,"limits":{"low":800.000,"high":1150.000},"at":"2026-11-14T11:14:00.000Z"},{"prompt":{"gauge":{"name":"U6 warmth","unit":"celsius","usual_limits":{"low":5.000,"high":55.000},"suspects":["U6"]},"minute":0},"value":21.000,"limits":{"low":5.000,"high":55.000},"at":"2026-11-14T11:14:00.000Z"},{"prompt":{"gauge":{"name":"+12 V rail","unit":"volts","usual_limits":{"low":11.400,"high":12.600},"suspects":["T1","C3"]},"minute":5},"value":11.830,"limits":{"low":11.400,"high":12.600},"at":"2026-11-14T11:19:00.000Z"},{"prompt":{"gauge":{"name":"Supply current","unit":"milliamps","usual_limits":{"low":800.000,"high":1150.000},"suspects":["U4","U5","U6","U7"]},"minute":5},"value":1015.000,"limits":{"low":800.000,"high":1150.000},"at":"2026-11-14T11:19:00.000Z"},{"prompt":{"gauge":{"name":"U6 warmth","unit":"celsius","usual_limits":{"low":5.000,"high":55.000},"suspects":["U6"]},"minute":5},"value":33.000,"limits":{"low":5.000,"high":55.000},"at":"2026-11-14T11:19:00.000Z"},{"prompt":{"gauge":{"name":"+12 V rail","unit":"volts","usual_limits":{"low":11.400,"high":12.600},"suspects":["T1","C3"]},"minute":10},"value":11.610,"limits":{"low":11.400,"high":12.600},"at":"2026-11-14T11:24:00.000Z"},{"prompt":{"gauge":{"name":"Supply current","unit":"milliamps","usual_limits":{"low":800.000,"high":1150.000},"suspects":["U4","U5","U6","U7"]},"minute":10},"value":1088.000,"limits":{"low":800.000,"high":1150.000},"at":"2026-11-14T11:24:00.000Z"},{"prompt":{"gauge":{"name":"U6 warmth","unit":"celsius","usual_limits":{"low":5.000,"high":55.000},"suspects":["U6"]},"minute":10},"value":38.000,"limits":{"low":5.000,"high":55.000},"at":"2026-11-14T11:24:00.000Z"},{"prompt":{"gauge":{"name":"+12 V rail","unit":"volts","usual_limits":{"low":11.400,"high":12.600},"suspects":["T1","C3"]},"minute":20},"value":11.120,"limits":{"low":11.400,"high":12.600},"at":"2026-11-14T11:34:00.000Z"}],"outcome":"bad_reading"}}},{"at":"2026-11-14T12:03:00.000Z","event":{"repair":["C3","Leaky when warm, and dragging the 12 V rail down"]}},{"at":"2026-11-14T12:07:00.000Z","event":{"attempt":{"step":"1.2","started":"2026-11-14T12:07:00.000Z","readings":[],"outcome":"passed"}}},{"at":"2027-03-01T09:00:00.000252Z","event":{"attempt":{"step":"2.3","started":"2027-03-01T09:00:00.000252Z","readings":[{"prompt":{"gauge":{"name":"+12 V to ground","unit":"ohms","usual_limits":{"low":200.000,"high":4000.000},"suspects":["U4","U5","U6","U7","T1","C3"]},"minute":0},"value":1900.000,"limits":{"low":200.000,"high":4000.000},"at":"2027-03-01T09:00:00.000252Z"}],"outcome":"passed"}}},{"at":"2027-03-01T09:00:00.000252Z","event":{"attempt":{"step":"5.1","started":"2027-03-01T09:00:00.000252Z","readings":[{"prompt":{"gauge":{"name":"Supply current","unit":"milliamps","usual_limits":{"low":800.000,"high":1150.000},"suspects":["U4","U5","U6","U7"]},"minute":0},"value":950.000,"limits":{"low":800.000,"high":1150.000},"at":"2027-03-01T09:00:00.000252Z"},{"prompt":{"gauge":{"name":"−5 V rail","unit":"volts","usual_limits":{"low":-5.500,"high":-4.500},"suspects":["T1","C4"]},"minute":0},"value":-5.000,"limits":{"low":-5.500,"high":-4.500},"at":"2027-03-01T09:00:00.000252Z"},{"prompt":{"gauge":{"name":"+5 V rail","unit":"volts","usual_limits":{"low":4.750,"high":5.250},"suspects":["VR1","C2"]},"minute":0},"value":5.000,"limits":{"low":4.750,"high":5.250},"at":"2027-03-01T09:00:00.000252Z"},{"prompt":{"gauge":{"name":"+12 V rail","unit":"volts","usual_limits":{"low":11.400,"high":12.600},"suspects":["T1","C3"]},"minute":0},"value":12.000,"limits":{"low":11.400,"high":12.600},"at":"2027-03-01T09:00:00.000252Z"}],"outcome":"passed"}}}],"bench":"idle","edited_limits":{}}