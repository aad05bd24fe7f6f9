{"type":"delivery","id":"P1","mill":"Åsby såg","species":"pine","began":"2026-11-02T08:00:00+01:00","finished":"2026-11-02T09:00:00+01:00","boards":[{"moisture":8.1,"warp":0.5},{"moisture":15.2,"warp":0.7},{"moisture":7.3,"warp":1.5},{"moisture":11.1,"warp":2.8},{"moisture":10.4,"warp":0.9},{"moisture":14.1,"warp":1.1},{"moisture":7.8,"warp":0.6},{"moisture":8.0,"warp":3.3}]}
{"type":"delivery","id":"B1","mill":"Ekhult","species":"birch","began":"2026-11-02T10:00:00+01:00","finished":"2026-11-02T11:00:00+01:00","boards":[{"moisture":7.2,"warp":6.5},{"moisture":8.1,"warp":3.1},{"moisture":10.7,"warp":1.8},{"moisture":7.1,"warp":5.0},{"moisture":8.1,"warp":0.9},{"moisture":8.0,"warp":3.1},{"moisture":7.6,"warp":0.4},{"moisture":11.2,"warp":2.1}]}
{"type":"delivery","id":"P1b","mill":"Åsby såg","species":"pine","resubmits":"P1","began":"2026-11-03T08:00:00+01:00","finished":"2026-11-03T09:00:00+01:00","boards":[{"moisture":10.7,"warp":2.9},{"moisture":10.6,"warp":0.8},{"moisture":8.4,"warp":2.3},{"moisture":10.3,"warp":3.0},{"moisture":11.0,"warp":0.5},{"moisture":9.7,"warp":2.4},{"moisture":9.3,"warp":0.8},{"moisture":9.1,"warp":0.5}]}
{"type":"delivery","id":"P2","mill":"Åsby såg","species":"pine","began":"2026-11-04T08:00:00+01:00","finished":"2026-11-04T09:00:00+01:00","boards":[{"moisture":11.2,"warp":3.1},{"moisture":9.5,"warp":1.2},{"moisture":11.1,"warp":2.1},{"moisture":11.0,"warp":3.0},{"moisture":9.3,"warp":1.6},{"moisture":9.7,"warp":1.6},{"moisture":7.7,"warp":1.2},{"moisture":10.7,"warp":0.3}]}
{"type":"delivery","id":"B2","mill":"Ekhult","species":"birch","began":"2026-11-04T10:00:00+01:00","finished":"2026-11-04T11:00:00+01:00","boards":[{"moisture":11.5,"warp":1.5},{"moisture":11.1,"warp":2.4},{"moisture":10.6,"warp":2.7},{"moisture":9.2,"warp":0.5},{"moisture":7.9,"warp":3.1},{"moisture":11.0,"warp":3.3},{"moisture":8.5,"warp":2.4},{"moisture":10.6,"warp":2.3}]}
{"type":"delivery","id":"P3","mill":"Åsby såg","species":"pine","began":"2026-11-05T08:00:00+01:00","finished":"2026-11-05T09:00:00+01:00","boards":[{"moisture":7.2,"warp":2.3},{"moisture":8.3,"warp":2.0},{"moisture":9.1,"warp":1.3},{"moisture":11.5,"warp":0.8},{"moisture":8.9,"warp":0.9},{"moisture":9.8,"warp":1.1},{"moisture":8.6,"warp":2.7},{"moisture":8.4,"warp":2.0}]}
{"type":"delivery","id":"O1","mill":"Ekhult","species":"oak","began":"2026-11-05T13:00:00+01:00","finished":"2026-11-05T14:00:00+01:00","boards":[{"moisture":7.3,"warp":0.8},{"moisture":9.9,"warp":2.1},{"moisture":10.4,"warp":3.3},{"moisture":8.0,"warp":0.2},{"moisture":11.2,"warp":0.2},{"moisture":10.9,"warp":0.6},{"moisture":10.6,"warp":2.8},{"moisture":11.0,"warp":2.0}]}
{"type":"delivery","id":"P4","mill":"Åsby såg","species":"pine","began":"2026-11-06T08:00:00+01:00","finished":"2026-11-06T09:00:00+01:00","boards":[{"moisture":11.1,"warp":0.5},{"moisture":7.3,"warp":1.0},{"moisture":10.4,"warp":2.2},{"moisture":8.1,"warp":1.3},{"moisture":7.8,"warp":1.7},{"moisture":7.2,"warp":2.5},{"moisture":11.0,"warp":3.4},{"moisture":10.3,"warp":3.4}]}
{"type":"delivery","id":"B3","mill":"Ekhult","species":"birch","began":"2026-11-06T10:00:00+01:00","finished":"2026-11-06T11:00:00+01:00","boards":[{"moisture":10.7,"warp":1.9},{"moisture":9.9,"warp":2.5},{"moisture":19.1,"warp":3.2},{"moisture":11.3,"warp":0.4},{"moisture":11.4,"warp":3.4},{"moisture":10.0,"warp":0.3},{"moisture":11.0,"warp":4.6},{"moisture":11.4,"warp":2.4}]}
{"type":"delivery","id":"P5","mill":"Åsby såg","species":"pine","began":"2026-11-09T08:00:00+01:00","finished":"2026-11-09T09:00:00+01:00","boards":[{"moisture":7.1,"warp":1.2},{"moisture":11.3,"warp":2.8},{"moisture":8.8,"warp":3.3},{"moisture":9.8,"warp":2.9},{"moisture":8.3,"warp":0.8},{"moisture":9.0,"warp":0.7},{"moisture":8.7,"warp":3.4},{"moisture":8.5,"warp":0.2}]}
{"type":"correction","delivery":"B3","at":"2026-11-09T15:00:00+01:00","board":3,"moisture":9.1,"warp":1.2}
{"type":"delivery","id":"P6","mill":"Åsby såg","species":"pine","began":"2026-11-10T08:00:00+01:00","finished":"2026-11-10T09:00:00+01:00","boards":[{"moisture":7.2,"warp":0.8},{"moisture":10.5,"warp":1.4},{"moisture":8.3,"warp":0.5},{"moisture":11.4,"warp":1.6},{"moisture":7.9,"warp":0.4},{"moisture":7.2,"warp":0.8},{"moisture":10.0,"warp":0.7},{"moisture":7.2,"warp":1.8}]}
{"type":"delivery","id":"P7","mill":"Åsby såg","species":"pine","began":"2026-11-11T08:00:00+01:00","finished":"2026-11-11T09:00:00+01:00","boards":[{"moisture":8.1,"warp":3.5},{"moisture":7.6,"warp":1.9},{"moisture":10.5,"warp":1.6},{"moisture":11.4,"warp":1.8},{"moisture":8.1,"warp":1.6}]}
