{"entries":[{"action":"set_policy","entry":1,"at":"2027-03-01T09:00:00.071Z","by":"sue","role":"supervisor","celsius":5.5,"days":3,"turns":2},{"action":"opened","entry":2,"at":"2027-03-01T09:00:00.078Z","by":"wes","role":"worker","windrow":"a"},{"action":"recorded","entry":3,"at":"2027-03-01T09:00:00.086Z","by":"wes","role":"worker","windrow":"a","day":"2027-03-01","fact":{"type":"batch","kg":100,"material":"leaves"}},{"action":"recorded","entry":4,"at":"2027-03-02T09:00:00.093Z","by":"wes","role":"worker","windrow":"a","day":"2027-03-02","fact":{"type":"turn"}},{"action":"recorded","entry":5,"at":"2027-03-02T09:00:00.102Z","by":"wes","role":"worker","windrow":"a","day":"2027-03-02","fact":{"type":"turn"}},{"action":"recorded","entry":6,"at":"2027-03-02T09:00:00.109Z","by":"wes","role":"worker","windrow":"a","day":"2027-03-02","fact":{"type":"reading","celsius":60.0}},{"action":"recorded","entry":7,"at":"2027-03-03T09:00:00.116Z","by":"wes","role":"worker","windrow":"a","day":"2027-03-03","fact":{"type":"reading","celsius":60.0}},{"action":"recorded","entry":8,"at":"2027-03-04T09:00:00.123Z","by":"wes","role":"worker","windrow":"a","day":"2027-03-04","fact":{"type":"reading","celsius":60.0}},{"action":"recorded","entry":9,"at":"2027-03-05T09:00:00.132Z","by":"sue","role":"supervisor","windrow":"a","day":"2027-03-05","fact":{"type":"release","kg":10,"destination":"farm","evidence":{"policy":{"celsius":5.5,"days":3,"turns":2},"first_day":"2027-03-02","days":3,"turns":2}}}]}