// Small heaps that tests in several files start from.

pub const server = """
  type Server sessions, type Session history, type List items[], type Event
  new 1 Server 16, root server 1, new 2 List 32, set 1 sessions 2
  """

// Puts a new session, whose history has one event, in a list.
pub fn add_session(list: Int, i: Int) -> Text {
  """
    new 1{i} Session 40, set {list} items[{i}] 1{i}, new 2{i} List 32, set 1{i} history 2{i}
    new 3{i} Event 100, set 2{i} items[0] 3{i}
    """
}

pub const two_tenants = """
  type App tenants, type Tenant orders, type HashMap table, type Buckets slots[]
  type Entry value, type Order
  new 1 App 16, root app 1, new 2 HashMap 48, set 1 tenants 2, new 3 Buckets 256, set 2 table 3
  new 4 Tenant 40, new 5 Entry 32, set 3 slots[0] 5, set 5 value 4
  new 6 HashMap 48, set 4 orders 6, new 7 Buckets 256, set 6 table 7
  new 8 Tenant 40, new 9 Entry 32, set 3 slots[1] 9, set 9 value 8
  new 10 HashMap 48, set 8 orders 10, new 11 Buckets 256, set 10 table 11
  """

pub fn add_order(buckets: Int, i: Int) -> Text {
  "new 10{i} Order 120, new 20{i} Entry 32, set {buckets} slots[{i}] 20{i}, set 20{i} value 10{i}"
}

// Puts an entry with a String key in a map. Its objects' ids begin with the digits of `id`.
pub fn add_entry(buckets: Int, id: Int, value: Str) -> Text {
  "new {id}0 Entry 32, set {buckets} slots[{id}] {id}0, new {id}1 String 20, set {id}0 key {id}1,"
    + "new {id}2 {value}, set {id}0 value {id}2"
}

pub const one_session = """
  type Server sessions spare, type Session history home, type List items[], type Event
  new 1 Server 8, root server 1, new 2 List 8, set 1 sessions 2
  new 3 Session 8, set 2 items[0] 3, new 4 List 8, set 3 history 4
  """

pub const service_log = """
  type App svc, type Svc log, type Request copy, type List items[], type Event
  new 1 App 16, root app 1, new 2 Svc 16, set 1 svc 2, new 3 List 16, set 2 log 3
  """
