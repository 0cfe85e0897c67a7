// Why a shop's times stay within the limit. Nothing here is compiled.
part of shop

proof fn each_job_is_within_the_total(jobs: [Job]) {
  require has_no_negative_step(jobs)
  claim every job in jobs { job.route.sum(step => step.duration) <= total_time(jobs) }
}

// Any operations fit in the limit, if none is counted twice.
pub proof fn allowances_fit(shop: Shop, ids: [OperationId]) {
  require every later in 0..ids.size {
    every earlier in 0..later { ids[earlier] != ids[later] }
  }

  claim shop.allowance_for(ids) <= max_total_time

  allowances_fit_below(shop, ids, shop.operations.size)
}

proof fn allowances_fit_below(shop: Shop, ids: [OperationId], limit: Int) {
  require every later in 0..ids.size {
    every earlier in 0..later { ids[earlier] != ids[later] }
  }

  require 0 <= limit <= shop.operations.size
  claim ids.sum(id => if id < limit { shop.allowance(id) } else { 0 })
    <= shop.operations[..limit].sum(operation => operation.time() + shop.longest_changeover)

  if limit > 0 {
    allowances_fit_below(shop, ids, limit - 1)
    if ids.find(limit - 1) is some(at) {
      sum_differs_at(
        ids,
        at,
        id => if id < limit { shop.allowance(id) } else { 0 },
        id => if id < limit - 1 { shop.allowance(id) } else { 0 },
      )
    }
  }
}
