{"pupils":[[1,{"name":"Sisa","level":"highland","work":{"problem":{"dividend":7856,"divisor":13},"lines":[],"draft":{"product":[],"remainder":[],"pencil":"digit","has_just_moved":false,"rubbed_out":[]},"slips":[]},"target":{"level":"highland","difficulty":"zero","index":1},"reason":"own_slip","solved":9,"self_corrections":3,"skills":[["trial_guess",{"open_slips":0,"clean_problems_needed":0,"has_been_met":true}],["subtraction",{"open_slips":0,"clean_problems_needed":0,"has_been_met":true}],["large_remainder",{"open_slips":0,"clean_problems_needed":0,"has_been_met":true}],["product",{"open_slips":0,"clean_problems_needed":0,"has_been_met":true}],["zero",{"latest_slip":{"problem":{"dividend":4524,"divisor":22},"index":1,"difficulty":"zero","attempt":{}},"open_slips":3,"clean_problems_needed":3,"has_been_met":true}]]}],[5,{"name":"Rosa","level":"highland","work":{"problem":{"dividend":16091,"divisor":30},"lines":[{"digit":5,"product":150,"remainder":10,"is_lone_zero":false,"self_corrected":[]}],"draft":{"digit":3,"product":[9,0],"remainder":[2,0],"pencil":"remainder","has_just_moved":true,"rubbed_out":[]},"slips":[{"problem":{"dividend":16091,"divisor":30},"index":0,"difficulty":"subtraction","attempt":{"digit":5,"product":150,"remainder":11}},{"problem":{"dividend":16091,"divisor":30},"index":1,"difficulty":"subtraction","attempt":{"digit":3,"product":90,"remainder":20}}],"flagged":{"problem":{"dividend":16091,"divisor":30},"index":1,"difficulty":"subtraction","attempt":{"digit":3,"product":90,"remainder":20}}},"target":{"level":"highland","difficulty":"subtraction","index":1},"reason":"teacher","assignment":{"target":{"level":"highland","difficulty":"subtraction","index":1},"left":1},"solved":6,"self_corrections":2,"skills":[["trial_guess",{"open_slips":0,"clean_problems_needed":0,"has_been_met":true}],["subtraction",{"latest_slip":{"problem":{"dividend":16091,"divisor":30},"index":1,"difficulty":"subtraction","attempt":{"digit":3,"product":90,"remainder":20}},"open_slips":3,"clean_problems_needed":3,"has_been_met":true}],["large_remainder",{"open_slips":0,"clean_problems_needed":0,"has_been_met":true}],["zero",{"open_slips":0,"clean_problems_needed":0,"has_been_met":true}],["product",{"open_slips":0,"clean_problems_needed":0,"has_been_met":true}]]}]],"next_id":7,"sample_ids":[1,5],"layout":"corner","direction":"from_left"}
