[{"pupils":[[1,{"name":"Sisa","level":"summit","work":{"problem":{"dividend":3208,"divisor":8},"lines":[{"digit":4,"product":32,"remainder":0,"is_lone_zero":false,"self_corrected":[]}],"draft":{"digit":1,"product":[1],"remainder":[1],"pencil":"digit","has_just_moved":true,"rubbed_out":[5],"last_key":"other"},"slips":[{"problem":{"dividend":3208,"divisor":8},"index":0,"difficulty":"subtraction","attempt":{"digit":4,"product":32,"remainder":1}},{"problem":{"dividend":3208,"divisor":8},"index":0,"difficulty":"product","attempt":{"digit":4,"product":33,"remainder":0}},{"problem":{"dividend":3208,"divisor":8},"index":1,"difficulty":"zero","attempt":{"digit":1,"product":1,"remainder":1}}],"flagged":{"problem":{"dividend":3208,"divisor":8},"index":1,"difficulty":"zero","attempt":{"digit":1,"product":1,"remainder":1}},"tries":["zero"]},"target":{"level":"valley","difficulty":"zero","index":1},"reason":"teacher","assignment":{"target":{"level":"valley","difficulty":"zero","index":2},"left":3},"is_left_over":false,"solved":0,"self_corrections":0,"skills":[["subtraction",{"latest_slip":{"problem":{"dividend":3208,"divisor":8},"index":0,"difficulty":"subtraction","attempt":{"digit":4,"product":32,"remainder":1}},"open_slips":0,"explained_slips":1,"clean_problems_needed":3,"has_been_met":true,"slips":{"shares":{"phone-1":1}},"cleared":{"shares":{"phone-1":1}},"unsigned_slips":0,"clearings":{"settled":{},"latest":{"phone-1":{"number":1,"slips":{"shares":{"phone-1":1}}}}},"cleared_otherwise":{},"has_unsigned_put_back":false}],["product",{"latest_slip":{"problem":{"dividend":3208,"divisor":8},"index":0,"difficulty":"product","attempt":{"digit":4,"product":33,"remainder":0}},"open_slips":1,"explained_slips":0,"clean_problems_needed":3,"has_been_met":true,"slips":{"shares":{"phone-1":1}},"cleared":{},"unsigned_slips":0,"clearings":{"settled":{},"latest":{"phone-1":{"number":1,"slips":{"shares":{"phone-1":1}}}}},"has_unsigned_put_back":true}],["zero",{"latest_slip":{"problem":{"dividend":3208,"divisor":8},"index":1,"difficulty":"zero","attempt":{"digit":1,"product":1,"remainder":1}},"open_slips":1,"explained_slips":0,"clean_problems_needed":3,"has_been_met":true,"slips":{},"cleared":{},"unsigned_slips":1,"has_unsigned_put_back":false}]],"history":{"solved":{},"self_corrections":{},"path":{"shares":{"phone-1":1}},"has_unsigned_step":true,"levels":{"known":{},"replaced":{},"has_unsigned":true},"assignments":{"known":{"shares":{"tablet-1":2}},"replaced":{"shares":{"tablet-1":1}},"latest":{"source":"tablet-1","number":2}},"ledger":{},"set_aside":{"source":"tablet-1","number":1}}}],[2,{"name":"Inti","level":"hillside","work":{"problem":{"dividend":826,"divisor":4},"lines":[],"draft":{"product":[],"remainder":[],"pencil":"digit","has_just_moved":false,"rubbed_out":[],"last_key":"other"},"slips":[],"tries":[]},"target":{"level":"valley","difficulty":"zero","index":1},"reason":"teacher","is_left_over":false,"solved":2,"self_corrections":0,"skills":[["zero",{"open_slips":0,"explained_slips":0,"clean_problems_needed":0,"has_been_met":true,"slips":{},"cleared":{},"unsigned_slips":0,"has_unsigned_put_back":false}],["large_remainder",{"open_slips":0,"explained_slips":0,"clean_problems_needed":0,"has_been_met":true,"slips":{},"cleared":{},"unsigned_slips":0,"has_unsigned_put_back":false}]],"history":{"solved":{"shares":{"tablet-2":1,"phone-2":1}},"self_corrections":{},"path":{"shares":{"tablet-2":1,"phone-2":1}},"levels":{"known":{},"replaced":{}},"assignments":{"known":{"shares":{"tablet-2":1}},"replaced":{},"latest":{"source":"tablet-2","number":1}},"ledger":{"entries":[{"assignment":{"source":"tablet-2","number":1},"source":"phone-2","number":1},{"assignment":{"source":"tablet-2","number":1},"source":"tablet-2","number":1}],"floors":[{"assignment":{"source":"tablet-2","number":1},"done":2,"among":{"shares":{"tablet-2":1,"phone-2":1}}}]}}}]],"next_id":3,"sample_ids":[],"layout":"corner","direction":"from_left","device":"phone","empty_files":["phone"],"explained":{"difficulty":"product","ids":[1]},"is_whole":true,"seen_in_first":[[1,{"solved":0,"problem":{"dividend":7459,"divisor":23}}],[2,{"solved":0,"problem":{"dividend":7028,"divisor":7}}]]},
{"app":"long-division-step-coach","id":"file","layout":"corner","direction":"from_left","pupils":[{"name":"Sisa","level":"summit","work":{"problem":{"dividend":3208,"divisor":8},"lines":[{"digit":4,"product":32,"remainder":0,"is_lone_zero":false,"self_corrected":[]}],"draft":{"digit":1,"product":[1],"remainder":[1],"pencil":"digit","has_just_moved":true,"rubbed_out":[5],"last_key":"other"},"slips":[{"problem":{"dividend":3208,"divisor":8},"index":0,"difficulty":"subtraction","attempt":{"digit":4,"product":32,"remainder":1}},{"problem":{"dividend":3208,"divisor":8},"index":0,"difficulty":"product","attempt":{"digit":4,"product":33,"remainder":0}},{"problem":{"dividend":3208,"divisor":8},"index":1,"difficulty":"zero","attempt":{"digit":1,"product":1,"remainder":1}}],"flagged":{"problem":{"dividend":3208,"divisor":8},"index":1,"difficulty":"zero","attempt":{"digit":1,"product":1,"remainder":1}},"tries":["zero"]},"target":{"level":"valley","difficulty":"zero","index":1},"reason":"teacher","assignment":{"target":{"level":"valley","difficulty":"zero","index":2},"left":3},"is_left_over":false,"solved":0,"self_corrections":0,"skills":[["subtraction",{"latest_slip":{"problem":{"dividend":3208,"divisor":8},"index":0,"difficulty":"subtraction","attempt":{"digit":4,"product":32,"remainder":1}},"open_slips":0,"explained_slips":1,"clean_problems_needed":3,"has_been_met":true,"slips":{"shares":{"phone-1":1}},"cleared":{"shares":{"phone-1":1}},"unsigned_slips":0,"clearings":{"settled":{},"latest":{"phone-1":{"number":1,"slips":{"shares":{"phone-1":1}}}}},"cleared_otherwise":{},"has_unsigned_put_back":false}],["product",{"latest_slip":{"problem":{"dividend":3208,"divisor":8},"index":0,"difficulty":"product","attempt":{"digit":4,"product":33,"remainder":0}},"open_slips":1,"explained_slips":0,"clean_problems_needed":3,"has_been_met":true,"slips":{"shares":{"phone-1":1}},"cleared":{},"unsigned_slips":0,"clearings":{"settled":{},"latest":{"phone-1":{"number":2,"slips":{}}}},"has_unsigned_put_back":false}],["zero",{"latest_slip":{"problem":{"dividend":3208,"divisor":8},"index":1,"difficulty":"zero","attempt":{"digit":1,"product":1,"remainder":1}},"open_slips":1,"explained_slips":0,"clean_problems_needed":3,"has_been_met":true,"slips":{"shares":{"phone-1":1}},"cleared":{},"unsigned_slips":0,"has_unsigned_put_back":false}]],"history":{"solved":{},"self_corrections":{},"path":{"shares":{"phone-1":2}},"levels":{"known":{"shares":{"phone-1":1}},"replaced":{},"latest":{"source":"phone-1","number":1}},"assignments":{"known":{"shares":{"tablet-1":2}},"replaced":{"shares":{"tablet-1":1}},"latest":{"source":"tablet-1","number":2}},"ledger":{},"set_aside":{"source":"tablet-1","number":1}}},{"name":"Inti","level":"hillside","work":{"problem":{"dividend":826,"divisor":4},"lines":[],"draft":{"product":[],"remainder":[],"pencil":"digit","has_just_moved":false,"rubbed_out":[],"last_key":"other"},"slips":[],"tries":[]},"target":{"level":"valley","difficulty":"zero","index":1},"reason":"teacher","is_left_over":false,"solved":2,"self_corrections":0,"skills":[["zero",{"open_slips":0,"explained_slips":0,"clean_problems_needed":0,"has_been_met":true,"slips":{},"cleared":{},"unsigned_slips":0,"has_unsigned_put_back":false}],["large_remainder",{"open_slips":0,"explained_slips":0,"clean_problems_needed":0,"has_been_met":true,"slips":{},"cleared":{},"unsigned_slips":0,"has_unsigned_put_back":false}]],"history":{"solved":{"shares":{"tablet-2":1,"phone-2":1}},"self_corrections":{},"path":{"shares":{"tablet-2":1,"phone-2":1}},"levels":{"known":{},"replaced":{}},"assignments":{"known":{"shares":{"tablet-2":1}},"replaced":{},"latest":{"source":"tablet-2","number":1}},"ledger":{"entries":[{"assignment":{"source":"tablet-2","number":1},"source":"phone-2","number":1},{"assignment":{"source":"tablet-2","number":1},"source":"tablet-2","number":1}],"floors":[{"assignment":{"source":"tablet-2","number":1},"done":2,"among":{"shares":{"tablet-2":1,"phone-2":1}}}]}}}]}]
