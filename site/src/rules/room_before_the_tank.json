{"width":1001,"minutes":120.5,"wakes_at":120.3,"joints":[{"x":70.63,"y":46.48,"depth":0},{"x":70.63,"y":36.46,"depth":5.44},{"x":70.63,"y":26.45,"depth":7.87},{"x":70.63,"y":16.44,"depth":6.53},{"x":70.63,"y":6.44,"depth":3.45},{"x":70.64,"y":0,"depth":1.87},{"x":70.64,"y":0,"depth":3.81},{"x":70.62,"y":0,"depth":8.44},{"x":70.64,"y":0,"depth":12.77},{"x":70.52,"y":0,"depth":13.84},{"x":68.58,"y":0,"depth":10.99},{"x":59.5,"y":0,"depth":6.31},{"x":58.3,"y":0,"depth":3.12},{"x":63.8,"y":0,"depth":3.41},{"x":69.3,"y":0,"depth":6.38},{"x":74.8,"y":0,"depth":9.04},{"x":80.3,"y":0,"depth":8.51},{"x":85.8,"y":0,"depth":4.22},{"x":91.3,"y":0,"depth":-1.63},{"x":96.8,"y":0,"depth":-5.71},{"x":102.3,"y":0,"depth":-6.05},{"x":107.8,"y":0,"depth":-3.49},{"x":113.3,"y":0,"depth":-1},{"x":118.8,"y":0,"depth":-1.45},{"x":124.3,"y":0,"depth":-5.35},{"x":110.79,"y":336.47,"depth":-10.49},{"x":110.79,"y":326.38,"depth":-13.55},{"x":110.79,"y":316.3,"depth":-12.63},{"x":110.79,"y":306.22,"depth":-8.65},{"x":110.79,"y":296.15,"depth":-4.67},{"x":110.79,"y":286.07,"depth":-3.55},{"x":110.79,"y":276.01,"depth":-5.81},{"x":110.79,"y":265.95,"depth":-9.23},{"x":110.79,"y":255.89,"depth":-10.56},{"x":110.79,"y":245.83,"depth":-7.98},{"x":110.79,"y":235.78,"depth":-2.52},{"x":110.79,"y":225.74,"depth":2.7},{"x":110.79,"y":215.7,"depth":4.82},{"x":110.79,"y":205.66,"depth":3.33},{"x":110.79,"y":195.62,"depth":0.48},{"x":110.79,"y":185.6,"depth":-0.51},{"x":110.79,"y":175.57,"depth":2.12},{"x":110.79,"y":165.55,"depth":7.31},{"x":110.79,"y":155.53,"depth":11.91},{"x":110.79,"y":145.52,"depth":13.11},{"x":110.79,"y":135.51,"depth":10.48},{"x":110.79,"y":125.5,"depth":6.34},{"x":110.79,"y":115.5,"depth":3.95},{"x":252.27,"y":108.69,"depth":5.06},{"x":253.53,"y":98.69,"depth":8.59},{"x":254.81,"y":88.71,"depth":11.44},{"x":256.1,"y":78.72,"depth":10.87},{"x":257.45,"y":68.76,"depth":6.56},{"x":258.99,"y":58.82,"depth":0.9},{"x":260.78,"y":48.92,"depth":-2.8},{"x":262.84,"y":39.09,"depth":-2.79},{"x":265.05,"y":29.29,"depth":-0.19},{"x":267.31,"y":19.51,"depth":1.94},{"x":269.59,"y":9.73,"depth":0.88},{"x":272.03,"y":0,"depth":-10.02},{"x":275.48,"y":65.17,"depth":-9.09},{"x":275.91,"y":55.16,"depth":-12.28},{"x":276.37,"y":45.15,"depth":-11.49},{"x":276.88,"y":35.14,"depth":-7.88},{"x":277.45,"y":25.15,"depth":-4.6},{"x":278.07,"y":15.16,"depth":-4.34},{"x":278.8,"y":5.18,"depth":-7.34},{"x":279.61,"y":0,"depth":-11.17},{"x":277.11,"y":0,"depth":-12.59},{"x":272.03,"y":0,"depth":-10.02},{"x":272.72,"y":0,"depth":-4.73},{"x":273.17,"y":0,"depth":0.1},{"x":273.56,"y":0,"depth":1.72},{"x":273.95,"y":0,"depth":-0.05},{"x":274.28,"y":0,"depth":-2.81},{"x":274.45,"y":0,"depth":-3.35},{"x":274.79,"y":0,"depth":-0.16},{"x":275.41,"y":0,"depth":5.42},{"x":275.24,"y":0,"depth":10.18},{"x":274.57,"y":0,"depth":11.42},{"x":276.05,"y":0,"depth":9},{"x":280.46,"y":0,"depth":5.4},{"x":275.5,"y":0,"depth":3.83},{"x":282.83,"y":0,"depth":5.78},{"x":292.54,"y":0,"depth":9.91},{"x":288.8,"y":0,"depth":13.02},{"x":297.87,"y":0,"depth":12.51},{"x":305.67,"y":0,"depth":8.34},{"x":315.42,"y":0,"depth":3.06},{"x":325.19,"y":0,"depth":-0.08},{"x":331.54,"y":0,"depth":0.42},{"x":337.04,"y":0,"depth":3.21},{"x":342.54,"y":0,"depth":5.11},{"x":315.93,"y":70.52,"depth":3.59},{"x":315.27,"y":60.51,"depth":-1.31},{"x":314.49,"y":50.52,"depth":-6.98},{"x":313.5,"y":40.55,"depth":-10.17},{"x":312.21,"y":30.62,"depth":-9.43},{"x":310.41,"y":20.77,"depth":-6.17},{"x":307.63,"y":11.15,"depth":-3.58},{"x":301.62,"y":3.15,"depth":-4.18},{"x":292.03,"y":0.33,"depth":-7.92},{"x":282.03,"y":0.19,"depth":-12.18},{"x":272.03,"y":0,"depth":-10.02},{"x":416.58,"y":0,"depth":-11.3},{"x":416.62,"y":0,"depth":-6.32},{"x":416.7,"y":0,"depth":-2.07},{"x":416.87,"y":0,"depth":-1.08},{"x":419.76,"y":0,"depth":-3.29},{"x":425.92,"y":0,"depth":-6.09},{"x":431.42,"y":0,"depth":-6.34},{"x":436.92,"y":0,"depth":-2.77},{"x":442.42,"y":0,"depth":3.03},{"x":447.92,"y":0,"depth":7.78},{"x":453.42,"y":0,"depth":8.95},{"x":458.92,"y":0,"depth":6.66},{"x":464.42,"y":0,"depth":3.56},{"x":469.92,"y":0,"depth":2.77},{"x":475.42,"y":0,"depth":5.54},{"x":480.92,"y":0,"depth":10.25},{"x":486.42,"y":0,"depth":13.63},{"x":491.92,"y":0,"depth":13.25},{"x":497.42,"y":0,"depth":9.32},{"x":502.92,"y":0,"depth":4.56},{"x":508.42,"y":0,"depth":2.13},{"x":535.07,"y":83.77,"depth":3.26},{"x":535.07,"y":73.74,"depth":6.36},{"x":535.07,"y":63.71,"depth":8.18},{"x":535.07,"y":53.69,"depth":6.37},{"x":535.07,"y":43.67,"depth":1.24},{"x":535.07,"y":33.65,"depth":-4.43},{"x":535.07,"y":23.64,"depth":-7.46},{"x":535.07,"y":13.63,"depth":-6.65},{"x":535.07,"y":3.63,"depth":-3.65},{"x":535.06,"y":0,"depth":-1.69},{"x":535.07,"y":0,"depth":-3.1},{"x":535.07,"y":0,"depth":-7.53},{"x":535.04,"y":0,"depth":-12.18},{"x":535.17,"y":0,"depth":-13.92},{"x":534.85,"y":0,"depth":-11.65},{"x":534.98,"y":0,"depth":-7.1},{"x":536.86,"y":0,"depth":-3.54},{"x":535.04,"y":0,"depth":-3.32},{"x":529.54,"y":0,"depth":-6.07},{"x":524.04,"y":0,"depth":-9.03},{"x":518.54,"y":0,"depth":-9.14},{"x":513.04,"y":0,"depth":-5.37},{"x":507.54,"y":0,"depth":0.45},{"x":502.04,"y":0,"depth":5},{"x":496.54,"y":0,"depth":5.94},{"x":491.04,"y":0,"depth":3.67},{"x":485.54,"y":0,"depth":0.98},{"x":480.04,"y":0,"depth":0.9},{"x":474.54,"y":0,"depth":4.39},{"x":469.04,"y":0,"depth":9.6},{"x":463.54,"y":0,"depth":13.22},{"x":611.79,"y":21.67,"depth":12.98},{"x":611.79,"y":11.66,"depth":9.36},{"x":611.79,"y":1.66,"depth":5.21},{"x":611.79,"y":0,"depth":3.59},{"x":611.8,"y":0,"depth":5.46},{"x":611.81,"y":0,"depth":8.96},{"x":611.79,"y":0,"depth":10.83},{"x":611.9,"y":0,"depth":8.89},{"x":612.35,"y":0,"depth":3.73},{"x":617.87,"y":0,"depth":-1.74},{"x":612.37,"y":0,"depth":-4.44},{"x":606.87,"y":0,"depth":-3.42},{"x":601.37,"y":0,"depth":-0.57},{"x":595.87,"y":0,"depth":0.86},{"x":590.37,"y":0,"depth":-1.24},{"x":584.87,"y":0,"depth":-6.24},{"x":579.37,"y":0,"depth":-11.2},{"x":573.87,"y":0,"depth":-13.07},{"x":568.37,"y":0,"depth":-10.99},{"x":562.87,"y":0,"depth":-6.92},{"x":557.37,"y":0,"depth":-4.13},{"x":551.87,"y":0,"depth":-4.75},{"x":546.37,"y":0,"depth":-8.13},{"x":709.99,"y":344.53,"depth":-11.35},{"x":709.99,"y":334.5,"depth":-11.45},{"x":709.99,"y":324.46,"depth":-7.65},{"x":709.99,"y":314.43,"depth":-2.01},{"x":709.99,"y":304.4,"depth":2.15},{"x":709.99,"y":294.38,"depth":2.71},{"x":709.99,"y":284.36,"depth":0.33},{"x":709.99,"y":274.35,"depth":-2.08},{"x":709.99,"y":264.34,"depth":-1.59},{"x":709.99,"y":254.33,"depth":2.5},{"x":709.99,"y":244.33,"depth":8.09},{"x":791.77,"y":341.42,"depth":-13},{"x":791.77,"y":331.35,"depth":-9.32},{"x":791.77,"y":321.28,"depth":-4.02},{"x":791.77,"y":311.22,"depth":-0.42},{"x":791.77,"y":301.16,"depth":-0.41},{"x":791.77,"y":291.1,"depth":-3.05},{"x":791.77,"y":281.05,"depth":-5.31},{"x":791.77,"y":271,"depth":-4.4},{"x":791.77,"y":260.96,"depth":0.11},{"x":791.77,"y":250.92,"depth":5.91},{"x":791.77,"y":240.89,"depth":9.67},{"x":791.77,"y":230.86,"depth":9.54},{"x":791.77,"y":220.83,"depth":6.52},{"x":791.77,"y":210.81,"depth":3.66},{"x":791.77,"y":200.79,"depth":3.75},{"x":791.77,"y":190.78,"depth":7.18},{"x":791.77,"y":180.77,"depth":11.63},{"x":791.77,"y":170.76,"depth":13.84},{"x":791.77,"y":160.76,"depth":12.02},{"x":871.9,"y":60.38,"depth":7.29},{"x":871.9,"y":50.36,"depth":2.75},{"x":871.9,"y":40.34,"depth":1.23},{"x":871.9,"y":30.33,"depth":3.1},{"x":871.9,"y":20.32,"depth":6.05},{"x":871.9,"y":10.31,"depth":6.86},{"x":871.9,"y":0.31,"depth":3.85},{"x":871.9,"y":0,"depth":-1.81},{"x":871.91,"y":0,"depth":-6.94},{"x":871.88,"y":0,"depth":-8.75},{"x":871.95,"y":0,"depth":-6.9},{"x":871.65,"y":0,"depth":-3.74},{"x":872.09,"y":0,"depth":-2.49},{"x":864.69,"y":0,"depth":-4.79},{"x":855.36,"y":0,"depth":-9.45},{"x":849.86,"y":0,"depth":-13.3},{"x":844.36,"y":0,"depth":-13.62},{"x":838.86,"y":0,"depth":-10.15},{"x":833.36,"y":0,"depth":-5.34},{"x":827.86,"y":0,"depth":-2.45},{"x":822.36,"y":0,"depth":-3.11},{"x":816.86,"y":0,"depth":-6.13},{"x":811.36,"y":0,"depth":-8.38},{"x":805.86,"y":0,"depth":-7.21},{"x":800.36,"y":0,"depth":-2.47},{"x":794.86,"y":0,"depth":3.34},{"x":789.36,"y":0,"depth":6.94},{"x":940.56,"y":150.2,"depth":6.7},{"x":940.56,"y":140.14,"depth":3.87},{"x":940.56,"y":130.09,"depth":1.58},{"x":940.56,"y":120.04,"depth":2.45},{"x":940.56,"y":109.99,"depth":6.59},{"x":940.56,"y":99.95,"depth":11.49},{"x":940.56,"y":89.91,"depth":13.88},{"x":940.56,"y":79.87,"depth":12.23},{"x":940.56,"y":69.84,"depth":7.88},{"x":940.56,"y":59.82,"depth":4.01},{"x":940.56,"y":49.79,"depth":3.27},{"x":940.56,"y":39.78,"depth":5.75},{"x":940.56,"y":29.76,"depth":8.94},{"x":940.56,"y":19.75,"depth":9.66},{"x":940.56,"y":9.75,"depth":6.45},{"x":940.56,"y":0,"depth":0.76},{"x":940.56,"y":0,"depth":-4.18},{"x":940.57,"y":0,"depth":-5.74},{"x":940.52,"y":0,"depth":-3.84},{"x":940.75,"y":0,"depth":-1.01},{"x":939.26,"y":0,"depth":-0.42},{"x":938.19,"y":0,"depth":-3.46},{"x":932.69,"y":0,"depth":-8.65},{"x":927.19,"y":0,"depth":-12.76},{"x":921.69,"y":0,"depth":-13.21},{"x":916.19,"y":0,"depth":-10.02},{"x":910.69,"y":0,"depth":-5.78},{"x":905.19,"y":0,"depth":-3.69},{"x":899.69,"y":0,"depth":-5.13},{"x":894.19,"y":0,"depth":-8.63},{"x":888.69,"y":0,"depth":-10.99},{"x":883.19,"y":0,"depth":-9.71},{"x":703.25,"y":0,"depth":8.09},{"x":703.24,"y":0,"depth":11.84},{"x":703.15,"y":0,"depth":11.7},{"x":703,"y":0,"depth":8.4},{"x":702.72,"y":0,"depth":4.9},{"x":702.43,"y":0,"depth":4.15},{"x":702.16,"y":0,"depth":6.8},{"x":702.16,"y":0,"depth":10.77},{"x":702.03,"y":0,"depth":12.78},{"x":701.49,"y":0,"depth":10.86},{"x":700.17,"y":0,"depth":5.84},{"x":698.85,"y":0,"depth":0.76},{"x":697.94,"y":0,"depth":-1.43},{"x":697.16,"y":0,"depth":-0.06},{"x":696.35,"y":0,"depth":2.77},{"x":699.88,"y":0,"depth":3.82},{"x":695.2,"y":0,"depth":1.17},{"x":689.7,"y":0,"depth":-4.25},{"x":684.2,"y":0,"depth":-9.38},{"x":678.7,"y":0,"depth":-11.28},{"x":673.2,"y":0,"depth":-9.36},{"x":667.7,"y":0,"depth":-5.77},{"x":662.2,"y":0,"depth":-3.77},{"x":656.7,"y":0,"depth":-5.25},{"x":651.2,"y":0,"depth":-9.28},{"x":645.7,"y":0,"depth":-12.82}],"ribbons":[{"joints":[0,1,2,3,4,5,6,7,8,9,10,11,12,13,14,15,16,17,18,19,20,21,22,23,24],"origin":0},{"joints":[25,26,27,28,29,30,31,32,33,34,35,36,37,38,39,40,41,42,43,44,45,46,47],"origin":1},{"joints":[48,49,50,51,52,53,54,55,56,57,58,59],"origin":2},{"joints":[60,61,62,63,64,65,66,67,68,59,70,71,72,73,74,75,76,77,78,79,80,81,82,83,84,85,86,87,88,89,90,91,92],"origin":3},{"joints":[93,94,95,96,97,98,99,100,101,102,59],"origin":4},{"joints":[104,105,106,107,108,109,110,111,112,113,114,115,116,117,118,119,120,121,122,123,124],"origin":5},{"joints":[125,126,127,128,129,130,131,132,133,134,135,136,137,138,139,140,141,142,143,144,145,146,147,148,149,150,151,152,153,154,155],"origin":6},{"joints":[156,157,158,159,160,161,162,163,164,165,166,167,168,169,170,171,172,173,174,175,176,177,178],"origin":7},{"joints":[179,180,181,182,183,184,185,186,187,188,189],"origin":8},{"joints":[190,191,192,193,194,195,196,197,198,199,200,201,202,203,204,205,206,207,208],"origin":9},{"joints":[209,210,211,212,213,214,215,216,217,218,219,220,221,222,223,224,225,226,227,228,229,230,231,232,233,234,235],"origin":10},{"joints":[236,237,238,239,240,241,242,243,244,245,246,247,248,249,250,251,252,253,254,255,256,257,258,259,260,261,262,263,264,265,266,267],"origin":11},{"joints":[268,269,270,271,272,273,274,275,276,277,278,279,280,281,282,283,284,285,286,287,288,289,290,291,292,293],"origin":8}],"balloons":[{"look":"sage","body":{"x":70.63,"y":74.35,"depth":0},"helium":3.45,"carrying":0.47,"was_cut_loose":false},{"look":"pearl","body":{"x":110.79,"y":370.42,"depth":0},"helium":5.1,"carrying":2.14,"was_cut_loose":false},{"look":"gold","body":{"x":249.49,"y":140.81,"depth":0},"helium":4.6,"carrying":1.69,"was_cut_loose":false},{"look":"silver","body":{"x":274.32,"y":93.7,"depth":0},"helium":3.62,"carrying":0.65,"was_cut_loose":false},{"look":"blush","body":{"x":316.46,"y":100.01,"depth":0},"helium":3.86,"carrying":0.78,"was_cut_loose":false},{"look":"lilac","body":{"x":416.58,"y":23.69,"depth":0},"helium":2.5,"carrying":0,"was_cut_loose":false},{"look":"cherry","body":{"x":535.07,"y":113.04,"depth":0},"helium":3.8,"carrying":0.83,"was_cut_loose":false},{"look":"lime","body":{"x":611.79,"y":48.54,"depth":0},"helium":3.21,"carrying":0.22,"was_cut_loose":false},{"look":"sky","body":{"x":709.99,"y":376.52,"depth":0},"helium":4.54,"carrying":1,"was_cut_loose":true},{"look":"lemon","body":{"x":791.77,"y":375.22,"depth":0},"helium":5.05,"carrying":1.8,"was_cut_loose":false},{"look":"magenta","body":{"x":871.9,"y":88.78,"depth":0},"helium":3.58,"carrying":0.6,"was_cut_loose":false},{"look":"tangerine","body":{"x":940.56,"y":181.9,"depth":0},"helium":4.45,"carrying":1.47,"was_cut_loose":false}],"badges":[{"name":"Ines","stock":"card","joint":59,"was_left_behind":true},{"name":"Otto","stock":"paper","joint":235,"was_left_behind":true}]}
