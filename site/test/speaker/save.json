{"seed":6,"year":1,"cash":1260,"band":{"players":[{"person":"boysie","pan":{"number":1,"voice":"bass","drift":58,"is_chromed":false},"memories":[{"beats":[{"wrong":{"shift":2,"by":0,"evening":0}},"right","right","right","right","right","right","right"],"grip":"steady"},{"beats":["right",{"wrong":{"shift":1,"by":0,"evening":6}},"right","right","right","right","right","right"],"grip":"steady"},{"beats":["right","right","right","right","right",{"wrong":{"shift":-1,"by":0,"evening":7}},"right","right"],"grip":"steady"},{"beats":["right","right","right",{"wrong":{"shift":2,"by":0,"evening":3}},"right","right","right","right"],"grip":"steady"},{"beats":[],"grip":"shaky"},{"beats":[],"grip":"shaky"}],"seasons":0},{"person":"asha","pan":{"number":2,"voice":"tenor","drift":46,"is_chromed":false},"memories":[{"beats":[{"wrong":{"shift":2,"by":0,"evening":0}},"right","right","right","right",{"wrong":{"shift":1,"by":1,"evening":4}},"right","right"],"grip":"steady"},{"beats":["right","right","right","right","right","right","right","right"],"grip":"steady"},{"beats":["right","right","right","right","right","right","right","right"],"grip":"steady"},{"beats":["right","right","right",{"wrong":{"shift":2,"by":0,"evening":3}},"right",{"wrong":{"shift":-2,"by":1,"evening":5}},"right","right"],"grip":"steady"},{"beats":[],"grip":"shaky"},{"beats":[],"grip":"shaky"}],"seasons":0},{"person":"kerwin","pan":{"number":3,"voice":"tenor","drift":60,"is_chromed":false},"memories":[{"beats":[{"wrong":{"shift":2,"by":0,"evening":0}},"right","right","right","right","right","right",{"wrong":{"shift":-1,"by":2,"evening":4}}],"grip":"steady"},{"beats":["right",{"wrong":{"shift":1,"by":0,"evening":6}},"right","right","right","right","right","right"],"grip":"steady"},{"beats":["right",{"wrong":{"shift":2,"by":2,"evening":3}},{"wrong":{"shift":-1,"by":2,"evening":3}},"right"],"grip":"steady"},{"beats":["right","right","right",{"wrong":{"shift":2,"by":0,"evening":3}},"right",{"wrong":{"shift":-2,"by":1,"evening":5}},"right","right"],"grip":"steady"},{"beats":[],"grip":"shaky"},{"beats":[],"grip":"shaky"}],"seasons":0},{"person":"marva","pan":{"number":4,"voice":"seconds","drift":46,"is_chromed":false},"memories":[{"beats":[{"wrong":{"shift":2,"by":0,"evening":0}},{"wrong":{"shift":2,"by":3,"evening":1}},"right","right","right",{"wrong":{"shift":2,"by":3,"evening":1}}],"grip":"steady"},{"beats":["right","right","right","right",{"wrong":{"shift":-2,"by":3,"evening":4}},"right","right","right"],"grip":"steady"},{"beats":["right","right","right","right","right","right","right","right"],"grip":"steady"},{"beats":["right","right","right",{"wrong":{"shift":2,"by":0,"evening":3}},"right",{"wrong":{"shift":-2,"by":1,"evening":5}},"right","right"],"grip":"steady"},{"beats":[],"grip":"shaky"},{"beats":[],"grip":"shaky"}],"seasons":0},{"person":"dexter","pan":{"number":5,"voice":"guitar","drift":30,"is_chromed":false},"memories":[{"beats":[{"wrong":{"shift":2,"by":0,"evening":0}},"right","right","right","right","right","right","right"],"grip":"steady"},{"beats":["right",{"wrong":{"shift":1,"by":0,"evening":6}},"right","right","right","right","right",{"wrong":{"shift":2,"by":4,"evening":9}}],"grip":"steady"},{"beats":["right","right","right","right","right",{"wrong":{"shift":-1,"by":0,"evening":7}},"right",{"wrong":{"shift":1,"by":4,"evening":11}}],"grip":"steady"},{"beats":["right","right","right",{"wrong":{"shift":1,"by":4,"evening":8}},"right","right"],"grip":"steady"},{"beats":[],"grip":"shaky"},{"beats":[],"grip":"shaky"}],"seasons":0},{"person":"keisha","pan":{"number":6,"voice":"bass","drift":6,"is_chromed":false},"memories":[{"beats":["right","right","right",{"wrong":{"shift":1,"by":5,"evening":9}},"right","right","right","right"],"grip":"settling"},{"beats":["right","right","right","right","right","right","right","right"],"grip":"settling"},{"beats":["right","right","right","right","right","right","right","right"],"grip":"shaky"},{"beats":[],"grip":"shaky"},{"beats":[],"grip":"shaky"},{"beats":[],"grip":"shaky"}],"seasons":0}],"pans_made":6},"hopefuls":["ravi","camille","mei"],"plan":{"crew":[],"lessons":[]},"diary":[{"seed":6001,"number":0,"band":{"players":[{"person":"boysie","pan":{"number":1,"voice":"bass","drift":22,"is_chromed":false},"memories":[{"beats":[],"grip":"shaky"},{"beats":[],"grip":"shaky"},{"beats":[],"grip":"shaky"},{"beats":[],"grip":"shaky"},{"beats":[],"grip":"shaky"},{"beats":[],"grip":"shaky"}],"seasons":0},{"person":"asha","pan":{"number":2,"voice":"tenor","drift":10,"is_chromed":false},"memories":[{"beats":[],"grip":"shaky"},{"beats":[],"grip":"shaky"},{"beats":[],"grip":"shaky"},{"beats":[],"grip":"shaky"},{"beats":[],"grip":"shaky"},{"beats":[],"grip":"shaky"}],"seasons":0},{"person":"kerwin","pan":{"number":3,"voice":"tenor","drift":38,"is_chromed":false},"memories":[{"beats":[],"grip":"shaky"},{"beats":[],"grip":"shaky"},{"beats":[],"grip":"shaky"},{"beats":[],"grip":"shaky"},{"beats":[],"grip":"shaky"},{"beats":[],"grip":"shaky"}],"seasons":0},{"person":"marva","pan":{"number":4,"voice":"seconds","drift":16,"is_chromed":false},"memories":[{"beats":[],"grip":"shaky"},{"beats":[],"grip":"shaky"},{"beats":[],"grip":"shaky"},{"beats":[],"grip":"shaky"},{"beats":[],"grip":"shaky"},{"beats":[],"grip":"shaky"}],"seasons":0},{"person":"dexter","pan":{"number":5,"voice":"guitar","drift":0,"is_chromed":false},"memories":[{"beats":[],"grip":"shaky"},{"beats":[],"grip":"shaky"},{"beats":[],"grip":"shaky"},{"beats":[],"grip":"shaky"},{"beats":[],"grip":"shaky"},{"beats":[],"grip":"shaky"}],"seasons":0},{"person":"keisha","memories":[{"beats":[],"grip":"shaky"},{"beats":[],"grip":"shaky"},{"beats":[],"grip":"shaky"},{"beats":[],"grip":"shaky"},{"beats":[],"grip":"shaky"},{"beats":[],"grip":"shaky"}],"seasons":0}],"pans_made":5},"plan":{"crew":[],"lessons":[{"teacher":"arranger","pupil":0,"phrase":"intro"}]}},{"seed":6001,"number":1,"band":{"players":[{"person":"boysie","pan":{"number":1,"voice":"bass","drift":24,"is_chromed":false},"memories":[{"beats":[{"wrong":{"shift":2,"by":0,"evening":0}},"right","right","right","right","right","right","right"],"grip":"shaky"},{"beats":[],"grip":"shaky"},{"beats":[],"grip":"shaky"},{"beats":[],"grip":"shaky"},{"beats":[],"grip":"shaky"},{"beats":[],"grip":"shaky"}],"seasons":0},{"person":"asha","pan":{"number":2,"voice":"tenor","drift":12,"is_chromed":false},"memories":[{"beats":[],"grip":"shaky"},{"beats":[],"grip":"shaky"},{"beats":[],"grip":"shaky"},{"beats":[],"grip":"shaky"},{"beats":[],"grip":"shaky"},{"beats":[],"grip":"shaky"}],"seasons":0},{"person":"kerwin","pan":{"number":3,"voice":"tenor","drift":40,"is_chromed":false},"memories":[{"beats":[],"grip":"shaky"},{"beats":[],"grip":"shaky"},{"beats":[],"grip":"shaky"},{"beats":[],"grip":"shaky"},{"beats":[],"grip":"shaky"},{"beats":[],"grip":"shaky"}],"seasons":0},{"person":"marva","pan":{"number":4,"voice":"seconds","drift":18,"is_chromed":false},"memories":[{"beats":[],"grip":"shaky"},{"beats":[],"grip":"shaky"},{"beats":[],"grip":"shaky"},{"beats":[],"grip":"shaky"},{"beats":[],"grip":"shaky"},{"beats":[],"grip":"shaky"}],"seasons":0},{"person":"dexter","pan":{"number":5,"voice":"guitar","drift":2,"is_chromed":false},"memories":[{"beats":[],"grip":"shaky"},{"beats":[],"grip":"shaky"},{"beats":[],"grip":"shaky"},{"beats":[],"grip":"shaky"},{"beats":[],"grip":"shaky"},{"beats":[],"grip":"shaky"}],"seasons":0},{"person":"keisha","memories":[{"beats":[],"grip":"shaky"},{"beats":[],"grip":"shaky"},{"beats":[],"grip":"shaky"},{"beats":[],"grip":"shaky"},{"beats":[],"grip":"shaky"},{"beats":[],"grip":"shaky"}],"seasons":0}],"pans_made":5},"plan":{"crew":[],"lessons":[{"teacher":"arranger","pupil":1,"phrase":"verse"},{"teacher":{"player":0},"pupil":3,"phrase":"intro"},{"teacher":{"player":0},"pupil":2,"phrase":"intro"},{"teacher":{"player":0},"pupil":4,"phrase":"intro"}]}},{"seed":6001,"number":2,"band":{"players":[{"person":"boysie","pan":{"number":1,"voice":"bass","drift":26,"is_chromed":false},"memories":[{"beats":[{"wrong":{"shift":2,"by":0,"evening":0}},"right","right","right","right","right","right","right"],"grip":"settling"},{"beats":[],"grip":"shaky"},{"beats":[],"grip":"shaky"},{"beats":[],"grip":"shaky"},{"beats":[],"grip":"shaky"},{"beats":[],"grip":"shaky"}],"seasons":0},{"person":"asha","pan":{"number":2,"voice":"tenor","drift":14,"is_chromed":false},"memories":[{"beats":[],"grip":"shaky"},{"beats":["right","right","right","right","right","right","right","right"],"grip":"shaky"},{"beats":[],"grip":"shaky"},{"beats":[],"grip":"shaky"},{"beats":[],"grip":"shaky"},{"beats":[],"grip":"shaky"}],"seasons":0},{"person":"kerwin","pan":{"number":3,"voice":"tenor","drift":42,"is_chromed":false},"memories":[{"beats":[{"wrong":{"shift":2,"by":0,"evening":0}},"right","right","right"],"grip":"shaky"},{"beats":[],"grip":"shaky"},{"beats":[],"grip":"shaky"},{"beats":[],"grip":"shaky"},{"beats":[],"grip":"shaky"},{"beats":[],"grip":"shaky"}],"seasons":0},{"person":"marva","pan":{"number":4,"voice":"seconds","drift":20,"is_chromed":false},"memories":[{"beats":[{"wrong":{"shift":2,"by":0,"evening":0}},{"wrong":{"shift":2,"by":3,"evening":1}},"right","right","right",{"wrong":{"shift":2,"by":3,"evening":1}}],"grip":"shaky"},{"beats":[],"grip":"shaky"},{"beats":[],"grip":"shaky"},{"beats":[],"grip":"shaky"},{"beats":[],"grip":"shaky"},{"beats":[],"grip":"shaky"}],"seasons":0},{"person":"dexter","pan":{"number":5,"voice":"guitar","drift":4,"is_chromed":false},"memories":[{"beats":[{"wrong":{"shift":2,"by":0,"evening":0}},"right","right","right"],"grip":"shaky"},{"beats":[],"grip":"shaky"},{"beats":[],"grip":"shaky"},{"beats":[],"grip":"shaky"},{"beats":[],"grip":"shaky"},{"beats":[],"grip":"shaky"}],"seasons":0},{"person":"keisha","memories":[{"beats":[],"grip":"shaky"},{"beats":[],"grip":"shaky"},{"beats":[],"grip":"shaky"},{"beats":[],"grip":"shaky"},{"beats":[],"grip":"shaky"},{"beats":[],"grip":"shaky"}],"seasons":0}],"pans_made":5},"plan":{"crew":[1,0],"lessons":[{"teacher":"arranger","pupil":3,"phrase":"chorus"}]}},{"seed":6001,"number":3,"band":{"players":[{"person":"boysie","pan":{"number":1,"voice":"bass","drift":34,"is_chromed":false},"memories":[{"beats":[{"wrong":{"shift":2,"by":0,"evening":0}},"right","right","right","right","right","right","right"],"grip":"settling"},{"beats":[],"grip":"shaky"},{"beats":[],"grip":"shaky"},{"beats":[],"grip":"shaky"},{"beats":[],"grip":"shaky"},{"beats":[],"grip":"shaky"}],"seasons":0},{"person":"asha","pan":{"number":2,"voice":"tenor","drift":22,"is_chromed":false},"memories":[{"beats":[],"grip":"shaky"},{"beats":["right","right","right","right","right","right","right","right"],"grip":"shaky"},{"beats":[],"grip":"shaky"},{"beats":[],"grip":"shaky"},{"beats":[],"grip":"shaky"},{"beats":[],"grip":"shaky"}],"seasons":0},{"person":"kerwin","pan":{"number":3,"voice":"tenor","drift":44,"is_chromed":false},"memories":[{"beats":[{"wrong":{"shift":2,"by":0,"evening":0}},"right","right","right"],"grip":"settling"},{"beats":[],"grip":"shaky"},{"beats":[],"grip":"shaky"},{"beats":[],"grip":"shaky"},{"beats":[],"grip":"shaky"},{"beats":[],"grip":"shaky"}],"seasons":0},{"person":"marva","pan":{"number":4,"voice":"seconds","drift":22,"is_chromed":false},"memories":[{"beats":[{"wrong":{"shift":2,"by":0,"evening":0}},{"wrong":{"shift":2,"by":3,"evening":1}},"right","right","right",{"wrong":{"shift":2,"by":3,"evening":1}}],"grip":"settling"},{"beats":[],"grip":"shaky"},{"beats":["right","right","right","right","right","right","right","right"],"grip":"shaky"},{"beats":[],"grip":"shaky"},{"beats":[],"grip":"shaky"},{"beats":[],"grip":"shaky"}],"seasons":0},{"person":"dexter","pan":{"number":5,"voice":"guitar","drift":6,"is_chromed":false},"memories":[{"beats":[{"wrong":{"shift":2,"by":0,"evening":0}},"right","right","right"],"grip":"settling"},{"beats":[],"grip":"shaky"},{"beats":[],"grip":"shaky"},{"beats":[],"grip":"shaky"},{"beats":[],"grip":"shaky"},{"beats":[],"grip":"shaky"}],"seasons":0},{"person":"keisha","memories":[{"beats":[],"grip":"shaky"},{"beats":[],"grip":"shaky"},{"beats":[],"grip":"shaky"},{"beats":[],"grip":"shaky"},{"beats":[],"grip":"shaky"},{"beats":[],"grip":"shaky"}],"seasons":0}],"pans_made":5},"plan":{"crew":[],"lessons":[{"teacher":"arranger","pupil":0,"phrase":"jam"},{"teacher":{"player":3},"pupil":1,"phrase":"chorus"},{"teacher":{"player":3},"pupil":2,"phrase":"chorus"}]}},{"seed":6001,"number":4,"band":{"players":[{"person":"boysie","pan":{"number":1,"voice":"bass","drift":36,"is_chromed":false},"memories":[{"beats":[{"wrong":{"shift":2,"by":0,"evening":0}},"right","right","right","right","right","right","right"],"grip":"steady"},{"beats":[],"grip":"shaky"},{"beats":[],"grip":"shaky"},{"beats":["right","right","right",{"wrong":{"shift":2,"by":0,"evening":3}},"right","right","right","right"],"grip":"shaky"},{"beats":[],"grip":"shaky"},{"beats":[],"grip":"shaky"}],"seasons":0},{"person":"asha","pan":{"number":2,"voice":"tenor","drift":24,"is_chromed":false},"memories":[{"beats":[],"grip":"shaky"},{"beats":["right","right","right","right","right","right","right","right"],"grip":"settling"},{"beats":["right","right","right","right","right","right","right","right"],"grip":"shaky"},{"beats":[],"grip":"shaky"},{"beats":[],"grip":"shaky"},{"beats":[],"grip":"shaky"}],"seasons":0},{"person":"kerwin","pan":{"number":3,"voice":"tenor","drift":46,"is_chromed":false},"memories":[{"beats":[{"wrong":{"shift":2,"by":0,"evening":0}},"right","right","right"],"grip":"steady"},{"beats":[],"grip":"shaky"},{"beats":["right",{"wrong":{"shift":2,"by":2,"evening":3}},{"wrong":{"shift":-1,"by":2,"evening":3}},"right"],"grip":"shaky"},{"beats":[],"grip":"shaky"},{"beats":[],"grip":"shaky"},{"beats":[],"grip":"shaky"}],"seasons":0},{"person":"marva","pan":{"number":4,"voice":"seconds","drift":24,"is_chromed":false},"memories":[{"beats":[{"wrong":{"shift":2,"by":0,"evening":0}},{"wrong":{"shift":2,"by":3,"evening":1}},"right","right","right",{"wrong":{"shift":2,"by":3,"evening":1}}],"grip":"steady"},{"beats":[],"grip":"shaky"},{"beats":["right","right","right","right","right","right","right","right"],"grip":"settling"},{"beats":[],"grip":"shaky"},{"beats":[],"grip":"shaky"},{"beats":[],"grip":"shaky"}],"seasons":0},{"person":"dexter","pan":{"number":5,"voice":"guitar","drift":8,"is_chromed":false},"memories":[{"beats":[{"wrong":{"shift":2,"by":0,"evening":0}},"right","right","right"],"grip":"steady"},{"beats":[],"grip":"shaky"},{"beats":[],"grip":"shaky"},{"beats":[],"grip":"shaky"},{"beats":[],"grip":"shaky"},{"beats":[],"grip":"shaky"}],"seasons":0},{"person":"keisha","memories":[{"beats":[],"grip":"shaky"},{"beats":[],"grip":"shaky"},{"beats":[],"grip":"shaky"},{"beats":[],"grip":"shaky"},{"beats":[],"grip":"shaky"},{"beats":[],"grip":"shaky"}],"seasons":0}],"pans_made":5},"plan":{"crew":[],"lessons":[{"teacher":"arranger","pupil":3,"phrase":"verse"},{"teacher":{"player":0},"pupil":4,"phrase":"intro"},{"teacher":{"player":0},"pupil":1,"phrase":"intro"},{"teacher":{"player":0},"pupil":2,"phrase":"intro"}]}},{"seed":6001,"number":5,"band":{"players":[{"person":"boysie","pan":{"number":1,"voice":"bass","drift":38,"is_chromed":false},"memories":[{"beats":[{"wrong":{"shift":2,"by":0,"evening":0}},"right","right","right","right","right","right","right"],"grip":"steady"},{"beats":[],"grip":"shaky"},{"beats":[],"grip":"shaky"},{"beats":["right","right","right",{"wrong":{"shift":2,"by":0,"evening":3}},"right","right","right","right"],"grip":"settling"},{"beats":[],"grip":"shaky"},{"beats":[],"grip":"shaky"}],"seasons":0},{"person":"asha","pan":{"number":2,"voice":"tenor","drift":26,"is_chromed":false},"memories":[{"beats":[{"wrong":{"shift":2,"by":0,"evening":0}},"right","right","right","right",{"wrong":{"shift":1,"by":1,"evening":4}},"right","right"],"grip":"shaky"},{"beats":["right","right","right","right","right","right","right","right"],"grip":"settling"},{"beats":["right","right","right","right","right","right","right","right"],"grip":"settling"},{"beats":[],"grip":"shaky"},{"beats":[],"grip":"shaky"},{"beats":[],"grip":"shaky"}],"seasons":0},{"person":"kerwin","pan":{"number":3,"voice":"tenor","drift":48,"is_chromed":false},"memories":[{"beats":[{"wrong":{"shift":2,"by":0,"evening":0}},"right","right","right","right","right","right",{"wrong":{"shift":-1,"by":2,"evening":4}}],"grip":"steady"},{"beats":[],"grip":"shaky"},{"beats":["right",{"wrong":{"shift":2,"by":2,"evening":3}},{"wrong":{"shift":-1,"by":2,"evening":3}},"right"],"grip":"settling"},{"beats":[],"grip":"shaky"},{"beats":[],"grip":"shaky"},{"beats":[],"grip":"shaky"}],"seasons":0},{"person":"marva","pan":{"number":4,"voice":"seconds","drift":26,"is_chromed":false},"memories":[{"beats":[{"wrong":{"shift":2,"by":0,"evening":0}},{"wrong":{"shift":2,"by":3,"evening":1}},"right","right","right",{"wrong":{"shift":2,"by":3,"evening":1}}],"grip":"steady"},{"beats":["right","right","right","right",{"wrong":{"shift":-2,"by":3,"evening":4}},"right","right","right"],"grip":"shaky"},{"beats":["right","right","right","right","right","right","right","right"],"grip":"steady"},{"beats":[],"grip":"shaky"},{"beats":[],"grip":"shaky"},{"beats":[],"grip":"shaky"}],"seasons":0},{"person":"dexter","pan":{"number":5,"voice":"guitar","drift":10,"is_chromed":false},"memories":[{"beats":[{"wrong":{"shift":2,"by":0,"evening":0}},"right","right","right","right","right","right","right"],"grip":"steady"},{"beats":[],"grip":"shaky"},{"beats":[],"grip":"shaky"},{"beats":[],"grip":"shaky"},{"beats":[],"grip":"shaky"},{"beats":[],"grip":"shaky"}],"seasons":0},{"person":"keisha","memories":[{"beats":[],"grip":"shaky"},{"beats":[],"grip":"shaky"},{"beats":[],"grip":"shaky"},{"beats":[],"grip":"shaky"},{"beats":[],"grip":"shaky"},{"beats":[],"grip":"shaky"}],"seasons":0}],"pans_made":5},"plan":{"crew":[],"lessons":[{"teacher":"arranger","pupil":4,"phrase":"verse"},{"teacher":{"player":0},"pupil":1,"phrase":"jam"},{"teacher":{"player":0},"pupil":3,"phrase":"jam"},{"teacher":{"player":0},"pupil":2,"phrase":"jam"}]}},{"seed":6001,"number":6,"band":{"players":[{"person":"boysie","pan":{"number":1,"voice":"bass","drift":40,"is_chromed":false},"memories":[{"beats":[{"wrong":{"shift":2,"by":0,"evening":0}},"right","right","right","right","right","right","right"],"grip":"steady"},{"beats":[],"grip":"shaky"},{"beats":[],"grip":"shaky"},{"beats":["right","right","right",{"wrong":{"shift":2,"by":0,"evening":3}},"right","right","right","right"],"grip":"steady"},{"beats":[],"grip":"shaky"},{"beats":[],"grip":"shaky"}],"seasons":0},{"person":"asha","pan":{"number":2,"voice":"tenor","drift":28,"is_chromed":false},"memories":[{"beats":[{"wrong":{"shift":2,"by":0,"evening":0}},"right","right","right","right",{"wrong":{"shift":1,"by":1,"evening":4}},"right","right"],"grip":"settling"},{"beats":["right","right","right","right","right","right","right","right"],"grip":"settling"},{"beats":["right","right","right","right","right","right","right","right"],"grip":"settling"},{"beats":["right","right","right",{"wrong":{"shift":2,"by":0,"evening":3}},"right",{"wrong":{"shift":-2,"by":1,"evening":5}},"right","right"],"grip":"shaky"},{"beats":[],"grip":"shaky"},{"beats":[],"grip":"shaky"}],"seasons":0},{"person":"kerwin","pan":{"number":3,"voice":"tenor","drift":50,"is_chromed":false},"memories":[{"beats":[{"wrong":{"shift":2,"by":0,"evening":0}},"right","right","right","right","right","right",{"wrong":{"shift":-1,"by":2,"evening":4}}],"grip":"steady"},{"beats":[],"grip":"shaky"},{"beats":["right",{"wrong":{"shift":2,"by":2,"evening":3}},{"wrong":{"shift":-1,"by":2,"evening":3}},"right"],"grip":"steady"},{"beats":["right","right","right",{"wrong":{"shift":2,"by":0,"evening":3}}],"grip":"shaky"},{"beats":[],"grip":"shaky"},{"beats":[],"grip":"shaky"}],"seasons":0},{"person":"marva","pan":{"number":4,"voice":"seconds","drift":28,"is_chromed":false},"memories":[{"beats":[{"wrong":{"shift":2,"by":0,"evening":0}},{"wrong":{"shift":2,"by":3,"evening":1}},"right","right","right",{"wrong":{"shift":2,"by":3,"evening":1}}],"grip":"steady"},{"beats":["right","right","right","right",{"wrong":{"shift":-2,"by":3,"evening":4}},"right","right","right"],"grip":"settling"},{"beats":["right","right","right","right","right","right","right","right"],"grip":"steady"},{"beats":["right","right","right",{"wrong":{"shift":2,"by":0,"evening":3}},"right","right"],"grip":"shaky"},{"beats":[],"grip":"shaky"},{"beats":[],"grip":"shaky"}],"seasons":0},{"person":"dexter","pan":{"number":5,"voice":"guitar","drift":12,"is_chromed":false},"memories":[{"beats":[{"wrong":{"shift":2,"by":0,"evening":0}},"right","right","right","right","right","right","right"],"grip":"steady"},{"beats":["right","right","right","right","right","right"],"grip":"shaky"},{"beats":[],"grip":"shaky"},{"beats":[],"grip":"shaky"},{"beats":[],"grip":"shaky"},{"beats":[],"grip":"shaky"}],"seasons":0},{"person":"keisha","memories":[{"beats":[],"grip":"shaky"},{"beats":[],"grip":"shaky"},{"beats":[],"grip":"shaky"},{"beats":[],"grip":"shaky"},{"beats":[],"grip":"shaky"},{"beats":[],"grip":"shaky"}],"seasons":0}],"pans_made":5},"plan":{"crew":[],"lessons":[{"teacher":"arranger","pupil":0,"phrase":"verse"},{"teacher":{"player":4},"pupil":2,"phrase":"verse"},{"teacher":{"player":1},"pupil":3,"phrase":"jam"}]}},{"seed":6001,"number":7,"band":{"players":[{"person":"boysie","pan":{"number":1,"voice":"bass","drift":42,"is_chromed":false},"memories":[{"beats":[{"wrong":{"shift":2,"by":0,"evening":0}},"right","right","right","right","right","right","right"],"grip":"steady"},{"beats":["right",{"wrong":{"shift":1,"by":0,"evening":6}},"right","right","right","right","right","right"],"grip":"shaky"},{"beats":[],"grip":"shaky"},{"beats":["right","right","right",{"wrong":{"shift":2,"by":0,"evening":3}},"right","right","right","right"],"grip":"steady"},{"beats":[],"grip":"shaky"},{"beats":[],"grip":"shaky"}],"seasons":0},{"person":"asha","pan":{"number":2,"voice":"tenor","drift":30,"is_chromed":false},"memories":[{"beats":[{"wrong":{"shift":2,"by":0,"evening":0}},"right","right","right","right",{"wrong":{"shift":1,"by":1,"evening":4}},"right","right"],"grip":"steady"},{"beats":["right","right","right","right","right","right","right","right"],"grip":"settling"},{"beats":["right","right","right","right","right","right","right","right"],"grip":"settling"},{"beats":["right","right","right",{"wrong":{"shift":2,"by":0,"evening":3}},"right",{"wrong":{"shift":-2,"by":1,"evening":5}},"right","right"],"grip":"settling"},{"beats":[],"grip":"shaky"},{"beats":[],"grip":"shaky"}],"seasons":0},{"person":"kerwin","pan":{"number":3,"voice":"tenor","drift":52,"is_chromed":false},"memories":[{"beats":[{"wrong":{"shift":2,"by":0,"evening":0}},"right","right","right","right","right","right",{"wrong":{"shift":-1,"by":2,"evening":4}}],"grip":"steady"},{"beats":["right","right","right","right","right","right"],"grip":"shaky"},{"beats":["right",{"wrong":{"shift":2,"by":2,"evening":3}},{"wrong":{"shift":-1,"by":2,"evening":3}},"right"],"grip":"steady"},{"beats":["right","right","right",{"wrong":{"shift":2,"by":0,"evening":3}}],"grip":"settling"},{"beats":[],"grip":"shaky"},{"beats":[],"grip":"shaky"}],"seasons":0},{"person":"marva","pan":{"number":4,"voice":"seconds","drift":30,"is_chromed":false},"memories":[{"beats":[{"wrong":{"shift":2,"by":0,"evening":0}},{"wrong":{"shift":2,"by":3,"evening":1}},"right","right","right",{"wrong":{"shift":2,"by":3,"evening":1}}],"grip":"steady"},{"beats":["right","right","right","right",{"wrong":{"shift":-2,"by":3,"evening":4}},"right","right","right"],"grip":"steady"},{"beats":["right","right","right","right","right","right","right","right"],"grip":"steady"},{"beats":["right","right","right",{"wrong":{"shift":2,"by":0,"evening":3}},"right",{"wrong":{"shift":-2,"by":1,"evening":5}},"right","right"],"grip":"settling"},{"beats":[],"grip":"shaky"},{"beats":[],"grip":"shaky"}],"seasons":0},{"person":"dexter","pan":{"number":5,"voice":"guitar","drift":14,"is_chromed":false},"memories":[{"beats":[{"wrong":{"shift":2,"by":0,"evening":0}},"right","right","right","right","right","right","right"],"grip":"steady"},{"beats":["right","right","right","right","right","right"],"grip":"settling"},{"beats":[],"grip":"shaky"},{"beats":[],"grip":"shaky"},{"beats":[],"grip":"shaky"},{"beats":[],"grip":"shaky"}],"seasons":0},{"person":"keisha","memories":[{"beats":[],"grip":"shaky"},{"beats":[],"grip":"shaky"},{"beats":[],"grip":"shaky"},{"beats":[],"grip":"shaky"},{"beats":[],"grip":"shaky"},{"beats":[],"grip":"shaky"}],"seasons":0}],"pans_made":5},"plan":{"crew":[],"lessons":[{"teacher":"arranger","pupil":0,"phrase":"chorus"},{"teacher":{"player":1},"pupil":4,"phrase":"chorus"},{"teacher":{"player":3},"pupil":2,"phrase":"jam"}]}},{"seed":6001,"number":8,"band":{"players":[{"person":"boysie","pan":{"number":1,"voice":"bass","drift":44,"is_chromed":false},"memories":[{"beats":[{"wrong":{"shift":2,"by":0,"evening":0}},"right","right","right","right","right","right","right"],"grip":"steady"},{"beats":["right",{"wrong":{"shift":1,"by":0,"evening":6}},"right","right","right","right","right","right"],"grip":"settling"},{"beats":["right","right","right","right","right",{"wrong":{"shift":-1,"by":0,"evening":7}},"right","right"],"grip":"shaky"},{"beats":["right","right","right",{"wrong":{"shift":2,"by":0,"evening":3}},"right","right","right","right"],"grip":"steady"},{"beats":[],"grip":"shaky"},{"beats":[],"grip":"shaky"}],"seasons":0},{"person":"asha","pan":{"number":2,"voice":"tenor","drift":32,"is_chromed":false},"memories":[{"beats":[{"wrong":{"shift":2,"by":0,"evening":0}},"right","right","right","right",{"wrong":{"shift":1,"by":1,"evening":4}},"right","right"],"grip":"steady"},{"beats":["right","right","right","right","right","right","right","right"],"grip":"steady"},{"beats":["right","right","right","right","right","right","right","right"],"grip":"steady"},{"beats":["right","right","right",{"wrong":{"shift":2,"by":0,"evening":3}},"right",{"wrong":{"shift":-2,"by":1,"evening":5}},"right","right"],"grip":"settling"},{"beats":[],"grip":"shaky"},{"beats":[],"grip":"shaky"}],"seasons":0},{"person":"kerwin","pan":{"number":3,"voice":"tenor","drift":54,"is_chromed":false},"memories":[{"beats":[{"wrong":{"shift":2,"by":0,"evening":0}},"right","right","right","right","right","right",{"wrong":{"shift":-1,"by":2,"evening":4}}],"grip":"steady"},{"beats":["right","right","right","right","right","right"],"grip":"settling"},{"beats":["right",{"wrong":{"shift":2,"by":2,"evening":3}},{"wrong":{"shift":-1,"by":2,"evening":3}},"right"],"grip":"steady"},{"beats":["right","right","right",{"wrong":{"shift":2,"by":0,"evening":3}},"right",{"wrong":{"shift":-2,"by":1,"evening":5}},"right","right"],"grip":"steady"},{"beats":[],"grip":"shaky"},{"beats":[],"grip":"shaky"}],"seasons":0},{"person":"marva","pan":{"number":4,"voice":"seconds","drift":32,"is_chromed":false},"memories":[{"beats":[{"wrong":{"shift":2,"by":0,"evening":0}},{"wrong":{"shift":2,"by":3,"evening":1}},"right","right","right",{"wrong":{"shift":2,"by":3,"evening":1}}],"grip":"steady"},{"beats":["right","right","right","right",{"wrong":{"shift":-2,"by":3,"evening":4}},"right","right","right"],"grip":"steady"},{"beats":["right","right","right","right","right","right","right","right"],"grip":"steady"},{"beats":["right","right","right",{"wrong":{"shift":2,"by":0,"evening":3}},"right",{"wrong":{"shift":-2,"by":1,"evening":5}},"right","right"],"grip":"steady"},{"beats":[],"grip":"shaky"},{"beats":[],"grip":"shaky"}],"seasons":0},{"person":"dexter","pan":{"number":5,"voice":"guitar","drift":16,"is_chromed":false},"memories":[{"beats":[{"wrong":{"shift":2,"by":0,"evening":0}},"right","right","right","right","right","right","right"],"grip":"steady"},{"beats":["right","right","right","right","right","right"],"grip":"steady"},{"beats":["right","right","right","right","right","right"],"grip":"shaky"},{"beats":[],"grip":"shaky"},{"beats":[],"grip":"shaky"},{"beats":[],"grip":"shaky"}],"seasons":0},{"person":"keisha","memories":[{"beats":[],"grip":"shaky"},{"beats":[],"grip":"shaky"},{"beats":[],"grip":"shaky"},{"beats":[],"grip":"shaky"},{"beats":[],"grip":"shaky"},{"beats":[],"grip":"shaky"}],"seasons":0}],"pans_made":5},"plan":{"crew":[],"lessons":[{"teacher":"arranger","pupil":4,"phrase":"jam"},{"teacher":{"player":0},"pupil":2,"phrase":"verse"}]}},{"seed":6001,"number":9,"band":{"players":[{"person":"boysie","pan":{"number":1,"voice":"bass","drift":46,"is_chromed":false},"memories":[{"beats":[{"wrong":{"shift":2,"by":0,"evening":0}},"right","right","right","right","right","right","right"],"grip":"steady"},{"beats":["right",{"wrong":{"shift":1,"by":0,"evening":6}},"right","right","right","right","right","right"],"grip":"steady"},{"beats":["right","right","right","right","right",{"wrong":{"shift":-1,"by":0,"evening":7}},"right","right"],"grip":"settling"},{"beats":["right","right","right",{"wrong":{"shift":2,"by":0,"evening":3}},"right","right","right","right"],"grip":"steady"},{"beats":[],"grip":"shaky"},{"beats":[],"grip":"shaky"}],"seasons":0},{"person":"asha","pan":{"number":2,"voice":"tenor","drift":34,"is_chromed":false},"memories":[{"beats":[{"wrong":{"shift":2,"by":0,"evening":0}},"right","right","right","right",{"wrong":{"shift":1,"by":1,"evening":4}},"right","right"],"grip":"steady"},{"beats":["right","right","right","right","right","right","right","right"],"grip":"steady"},{"beats":["right","right","right","right","right","right","right","right"],"grip":"steady"},{"beats":["right","right","right",{"wrong":{"shift":2,"by":0,"evening":3}},"right",{"wrong":{"shift":-2,"by":1,"evening":5}},"right","right"],"grip":"steady"},{"beats":[],"grip":"shaky"},{"beats":[],"grip":"shaky"}],"seasons":0},{"person":"kerwin","pan":{"number":3,"voice":"tenor","drift":56,"is_chromed":false},"memories":[{"beats":[{"wrong":{"shift":2,"by":0,"evening":0}},"right","right","right","right","right","right",{"wrong":{"shift":-1,"by":2,"evening":4}}],"grip":"steady"},{"beats":["right",{"wrong":{"shift":1,"by":0,"evening":6}},"right","right","right","right","right","right"],"grip":"steady"},{"beats":["right",{"wrong":{"shift":2,"by":2,"evening":3}},{"wrong":{"shift":-1,"by":2,"evening":3}},"right"],"grip":"steady"},{"beats":["right","right","right",{"wrong":{"shift":2,"by":0,"evening":3}},"right",{"wrong":{"shift":-2,"by":1,"evening":5}},"right","right"],"grip":"steady"},{"beats":[],"grip":"shaky"},{"beats":[],"grip":"shaky"}],"seasons":0},{"person":"marva","pan":{"number":4,"voice":"seconds","drift":34,"is_chromed":false},"memories":[{"beats":[{"wrong":{"shift":2,"by":0,"evening":0}},{"wrong":{"shift":2,"by":3,"evening":1}},"right","right","right",{"wrong":{"shift":2,"by":3,"evening":1}}],"grip":"steady"},{"beats":["right","right","right","right",{"wrong":{"shift":-2,"by":3,"evening":4}},"right","right","right"],"grip":"steady"},{"beats":["right","right","right","right","right","right","right","right"],"grip":"steady"},{"beats":["right","right","right",{"wrong":{"shift":2,"by":0,"evening":3}},"right",{"wrong":{"shift":-2,"by":1,"evening":5}},"right","right"],"grip":"steady"},{"beats":[],"grip":"shaky"},{"beats":[],"grip":"shaky"}],"seasons":0},{"person":"dexter","pan":{"number":5,"voice":"guitar","drift":18,"is_chromed":false},"memories":[{"beats":[{"wrong":{"shift":2,"by":0,"evening":0}},"right","right","right","right","right","right","right"],"grip":"steady"},{"beats":["right","right","right","right","right","right"],"grip":"steady"},{"beats":["right","right","right","right","right","right"],"grip":"settling"},{"beats":["right","right","right",{"wrong":{"shift":1,"by":4,"evening":8}},"right","right"],"grip":"shaky"},{"beats":[],"grip":"shaky"},{"beats":[],"grip":"shaky"}],"seasons":0},{"person":"keisha","pan":{"number":6,"voice":"bass","drift":0,"is_chromed":false},"memories":[{"beats":[],"grip":"shaky"},{"beats":[],"grip":"shaky"},{"beats":[],"grip":"shaky"},{"beats":[],"grip":"shaky"},{"beats":[],"grip":"shaky"},{"beats":[],"grip":"shaky"}],"seasons":0}],"pans_made":6},"plan":{"crew":[],"lessons":[{"teacher":"arranger","pupil":5,"phrase":"intro"},{"teacher":{"player":0},"pupil":4,"phrase":"verse"}]}},{"seed":6001,"number":10,"band":{"players":[{"person":"boysie","pan":{"number":1,"voice":"bass","drift":48,"is_chromed":false},"memories":[{"beats":[{"wrong":{"shift":2,"by":0,"evening":0}},"right","right","right","right","right","right","right"],"grip":"steady"},{"beats":["right",{"wrong":{"shift":1,"by":0,"evening":6}},"right","right","right","right","right","right"],"grip":"steady"},{"beats":["right","right","right","right","right",{"wrong":{"shift":-1,"by":0,"evening":7}},"right","right"],"grip":"steady"},{"beats":["right","right","right",{"wrong":{"shift":2,"by":0,"evening":3}},"right","right","right","right"],"grip":"steady"},{"beats":[],"grip":"shaky"},{"beats":[],"grip":"shaky"}],"seasons":0},{"person":"asha","pan":{"number":2,"voice":"tenor","drift":36,"is_chromed":false},"memories":[{"beats":[{"wrong":{"shift":2,"by":0,"evening":0}},"right","right","right","right",{"wrong":{"shift":1,"by":1,"evening":4}},"right","right"],"grip":"steady"},{"beats":["right","right","right","right","right","right","right","right"],"grip":"steady"},{"beats":["right","right","right","right","right","right","right","right"],"grip":"steady"},{"beats":["right","right","right",{"wrong":{"shift":2,"by":0,"evening":3}},"right",{"wrong":{"shift":-2,"by":1,"evening":5}},"right","right"],"grip":"steady"},{"beats":[],"grip":"shaky"},{"beats":[],"grip":"shaky"}],"seasons":0},{"person":"kerwin","pan":{"number":3,"voice":"tenor","drift":58,"is_chromed":false},"memories":[{"beats":[{"wrong":{"shift":2,"by":0,"evening":0}},"right","right","right","right","right","right",{"wrong":{"shift":-1,"by":2,"evening":4}}],"grip":"steady"},{"beats":["right",{"wrong":{"shift":1,"by":0,"evening":6}},"right","right","right","right","right","right"],"grip":"steady"},{"beats":["right",{"wrong":{"shift":2,"by":2,"evening":3}},{"wrong":{"shift":-1,"by":2,"evening":3}},"right"],"grip":"steady"},{"beats":["right","right","right",{"wrong":{"shift":2,"by":0,"evening":3}},"right",{"wrong":{"shift":-2,"by":1,"evening":5}},"right","right"],"grip":"steady"},{"beats":[],"grip":"shaky"},{"beats":[],"grip":"shaky"}],"seasons":0},{"person":"marva","pan":{"number":4,"voice":"seconds","drift":36,"is_chromed":false},"memories":[{"beats":[{"wrong":{"shift":2,"by":0,"evening":0}},{"wrong":{"shift":2,"by":3,"evening":1}},"right","right","right",{"wrong":{"shift":2,"by":3,"evening":1}}],"grip":"steady"},{"beats":["right","right","right","right",{"wrong":{"shift":-2,"by":3,"evening":4}},"right","right","right"],"grip":"steady"},{"beats":["right","right","right","right","right","right","right","right"],"grip":"steady"},{"beats":["right","right","right",{"wrong":{"shift":2,"by":0,"evening":3}},"right",{"wrong":{"shift":-2,"by":1,"evening":5}},"right","right"],"grip":"steady"},{"beats":[],"grip":"shaky"},{"beats":[],"grip":"shaky"}],"seasons":0},{"person":"dexter","pan":{"number":5,"voice":"guitar","drift":20,"is_chromed":false},"memories":[{"beats":[{"wrong":{"shift":2,"by":0,"evening":0}},"right","right","right","right","right","right","right"],"grip":"steady"},{"beats":["right",{"wrong":{"shift":1,"by":0,"evening":6}},"right","right","right","right","right",{"wrong":{"shift":2,"by":4,"evening":9}}],"grip":"steady"},{"beats":["right","right","right","right","right","right"],"grip":"settling"},{"beats":["right","right","right",{"wrong":{"shift":1,"by":4,"evening":8}},"right","right"],"grip":"settling"},{"beats":[],"grip":"shaky"},{"beats":[],"grip":"shaky"}],"seasons":0},{"person":"keisha","pan":{"number":6,"voice":"bass","drift":2,"is_chromed":false},"memories":[{"beats":["right","right","right",{"wrong":{"shift":1,"by":5,"evening":9}},"right","right","right","right"],"grip":"shaky"},{"beats":[],"grip":"shaky"},{"beats":[],"grip":"shaky"},{"beats":[],"grip":"shaky"},{"beats":[],"grip":"shaky"},{"beats":[],"grip":"shaky"}],"seasons":0}],"pans_made":6},"plan":{"crew":[0,1,3,4],"lessons":[{"teacher":"arranger","pupil":5,"phrase":"verse"}]}},{"seed":6001,"number":11,"band":{"players":[{"person":"boysie","pan":{"number":1,"voice":"bass","drift":56,"is_chromed":false},"memories":[{"beats":[{"wrong":{"shift":2,"by":0,"evening":0}},"right","right","right","right","right","right","right"],"grip":"steady"},{"beats":["right",{"wrong":{"shift":1,"by":0,"evening":6}},"right","right","right","right","right","right"],"grip":"steady"},{"beats":["right","right","right","right","right",{"wrong":{"shift":-1,"by":0,"evening":7}},"right","right"],"grip":"steady"},{"beats":["right","right","right",{"wrong":{"shift":2,"by":0,"evening":3}},"right","right","right","right"],"grip":"steady"},{"beats":[],"grip":"shaky"},{"beats":[],"grip":"shaky"}],"seasons":0},{"person":"asha","pan":{"number":2,"voice":"tenor","drift":44,"is_chromed":false},"memories":[{"beats":[{"wrong":{"shift":2,"by":0,"evening":0}},"right","right","right","right",{"wrong":{"shift":1,"by":1,"evening":4}},"right","right"],"grip":"steady"},{"beats":["right","right","right","right","right","right","right","right"],"grip":"steady"},{"beats":["right","right","right","right","right","right","right","right"],"grip":"steady"},{"beats":["right","right","right",{"wrong":{"shift":2,"by":0,"evening":3}},"right",{"wrong":{"shift":-2,"by":1,"evening":5}},"right","right"],"grip":"steady"},{"beats":[],"grip":"shaky"},{"beats":[],"grip":"shaky"}],"seasons":0},{"person":"kerwin","pan":{"number":3,"voice":"tenor","drift":60,"is_chromed":false},"memories":[{"beats":[{"wrong":{"shift":2,"by":0,"evening":0}},"right","right","right","right","right","right",{"wrong":{"shift":-1,"by":2,"evening":4}}],"grip":"steady"},{"beats":["right",{"wrong":{"shift":1,"by":0,"evening":6}},"right","right","right","right","right","right"],"grip":"steady"},{"beats":["right",{"wrong":{"shift":2,"by":2,"evening":3}},{"wrong":{"shift":-1,"by":2,"evening":3}},"right"],"grip":"steady"},{"beats":["right","right","right",{"wrong":{"shift":2,"by":0,"evening":3}},"right",{"wrong":{"shift":-2,"by":1,"evening":5}},"right","right"],"grip":"steady"},{"beats":[],"grip":"shaky"},{"beats":[],"grip":"shaky"}],"seasons":0},{"person":"marva","pan":{"number":4,"voice":"seconds","drift":44,"is_chromed":false},"memories":[{"beats":[{"wrong":{"shift":2,"by":0,"evening":0}},{"wrong":{"shift":2,"by":3,"evening":1}},"right","right","right",{"wrong":{"shift":2,"by":3,"evening":1}}],"grip":"steady"},{"beats":["right","right","right","right",{"wrong":{"shift":-2,"by":3,"evening":4}},"right","right","right"],"grip":"steady"},{"beats":["right","right","right","right","right","right","right","right"],"grip":"steady"},{"beats":["right","right","right",{"wrong":{"shift":2,"by":0,"evening":3}},"right",{"wrong":{"shift":-2,"by":1,"evening":5}},"right","right"],"grip":"steady"},{"beats":[],"grip":"shaky"},{"beats":[],"grip":"shaky"}],"seasons":0},{"person":"dexter","pan":{"number":5,"voice":"guitar","drift":28,"is_chromed":false},"memories":[{"beats":[{"wrong":{"shift":2,"by":0,"evening":0}},"right","right","right","right","right","right","right"],"grip":"steady"},{"beats":["right",{"wrong":{"shift":1,"by":0,"evening":6}},"right","right","right","right","right",{"wrong":{"shift":2,"by":4,"evening":9}}],"grip":"steady"},{"beats":["right","right","right","right","right","right"],"grip":"settling"},{"beats":["right","right","right",{"wrong":{"shift":1,"by":4,"evening":8}},"right","right"],"grip":"settling"},{"beats":[],"grip":"shaky"},{"beats":[],"grip":"shaky"}],"seasons":0},{"person":"keisha","pan":{"number":6,"voice":"bass","drift":4,"is_chromed":false},"memories":[{"beats":["right","right","right",{"wrong":{"shift":1,"by":5,"evening":9}},"right","right","right","right"],"grip":"settling"},{"beats":["right","right","right","right","right","right","right","right"],"grip":"shaky"},{"beats":[],"grip":"shaky"},{"beats":[],"grip":"shaky"},{"beats":[],"grip":"shaky"},{"beats":[],"grip":"shaky"}],"seasons":0}],"pans_made":6},"plan":{"crew":[],"lessons":[{"teacher":"arranger","pupil":5,"phrase":"chorus"},{"teacher":{"player":0},"pupil":4,"phrase":"chorus"}]}}],"verdicts":[]}
