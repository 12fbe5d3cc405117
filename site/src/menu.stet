// The orders of every service. They were drawn at random from the setups that keep the rules in
// menu.tests, and are written out so that one opens without a search. `offer` still judges each.
import ./round { Round, Setup, laid, offer }

pub const last_service = 30
pub const last_order = 5

pub type ServiceNumber = Int where 1 <= it <= last_service
pub type OrderNumber = Int where 1 <= it <= last_order

// Which order of which service.
pub data Place { service: ServiceNumber, order: OrderNumber }

const most_winning_holds = [16, 14, 12, 10, 8]

pub fn setups_of(service: ServiceNumber) -> [Setup] {
  setups[(service - 1) * last_order..service * last_order]
}

pub fn open(place: Place) -> Round {
  // The bill counts the slices of the very tables that were played.
  claim result.setup == setups_of(place.service)[place.order - 1]

  round =
    offer(setups_of(place.service)[place.order - 1]) else panic("an order failed its trial runs")
  if not round.is_challenging(most_winning_holds[place.order - 1]) { panic("an order is too easy") }

  round
}

const setups: List<Setup> = [
  // Service 1
  laid(33, [(70, :sandwich), (130, :melba), (155, :brioche)]),
  laid(114, [(30, :doorstop), (60, :sandwich), (105, :brioche)]),
  laid(43, [(85, :brioche), (110, :doorstop), (125, :melba), (150, :rye)]),
  laid(1, [(75, :brioche), (90, :rye), (130, :melba), (150, :sandwich)]),
  laid(35, [(60, :brioche), (75, :sandwich), (95, :rye), (120, :melba), (145, :doorstop)]),

  // Service 2
  laid(87, [(30, :sandwich), (45, :rye), (80, :brioche)]),
  laid(108, [(35, :brioche), (50, :sandwich), (95, :rye)]),
  laid(11, [(95, :melba), (110, :doorstop), (125, :rye), (150, :brioche)]),
  laid(4, [(50, :melba), (115, :brioche), (130, :doorstop), (150, :sandwich)]),
  laid(120, [(25, :brioche), (45, :sandwich), (60, :melba), (105, :rye), (120, :doorstop)]),

  // Service 3
  laid(25, [(60, :brioche), (100, :rye), (130, :melba)]),
  laid(4, [(85, :melba), (115, :doorstop), (145, :brioche)]),
  laid(115, [(30, :doorstop), (45, :rye), (85, :brioche), (105, :sandwich)]),
  laid(25, [(65, :melba), (95, :rye), (135, :doorstop), (155, :sandwich)]),
  laid(114, [(30, :melba), (45, :brioche), (65, :doorstop), (105, :rye), (120, :sandwich)]),

  // Service 4
  laid(57, [(105, :doorstop), (125, :sandwich), (155, :melba)]),
  laid(118, [(25, :sandwich), (50, :brioche), (110, :doorstop)]),
  laid(26, [(65, :brioche), (95, :rye), (115, :melba), (150, :sandwich)]),
  laid(45, [(75, :brioche), (90, :rye), (115, :doorstop), (135, :melba)]),
  laid(2, [(80, :brioche), (95, :rye), (110, :doorstop), (130, :melba), (145, :sandwich)]),

  // Service 5
  laid(10, [(90, :rye), (110, :doorstop), (155, :melba)]),
  laid(101, [(30, :doorstop), (55, :brioche), (95, :sandwich)]),
  laid(0, [(65, :melba), (80, :sandwich), (100, :rye), (120, :doorstop)]),
  laid(0, [(60, :brioche), (125, :doorstop), (145, :melba), (160, :sandwich)]),
  laid(20, [(75, :brioche), (90, :rye), (105, :melba), (125, :doorstop), (145, :sandwich)]),

  // Service 6
  laid(17, [(105, :doorstop), (120, :rye), (155, :brioche)]),
  laid(112, [(40, :sandwich), (60, :melba), (110, :brioche)]),
  laid(113, [(30, :brioche), (45, :doorstop), (105, :sandwich), (120, :rye)]),
  laid(103, [(25, :sandwich), (40, :doorstop), (70, :brioche), (85, :melba)]),
  laid(116, [(25, :rye), (45, :sandwich), (70, :brioche), (120, :doorstop), (135, :melba)]),

  // Service 7
  laid(11, [(105, :doorstop), (140, :rye), (160, :sandwich)]),
  laid(29, [(105, :doorstop), (130, :sandwich), (145, :brioche)]),
  laid(57, [(85, :brioche), (110, :doorstop), (145, :melba), (160, :sandwich)]),
  laid(100, [(25, :doorstop), (40, :melba), (90, :sandwich), (105, :brioche)]),
  laid(0, [(75, :brioche), (90, :rye), (110, :sandwich), (125, :doorstop), (140, :melba)]),

  // Service 8
  laid(90, [(25, :doorstop), (45, :rye), (80, :melba)]),
  laid(30, [(105, :doorstop), (130, :brioche), (150, :rye)]),
  laid(14, [(95, :melba), (110, :doorstop), (130, :sandwich), (150, :brioche)]),
  laid(106, [(25, :sandwich), (40, :rye), (55, :melba), (100, :doorstop)]),
  laid(112, [(25, :rye), (40, :doorstop), (55, :melba), (90, :sandwich), (105, :brioche)]),

  // Service 9
  laid(3, [(90, :rye), (110, :doorstop), (125, :melba)]),
  laid(4, [(105, :doorstop), (135, :rye), (155, :melba)]),
  laid(31, [(60, :melba), (90, :brioche), (125, :doorstop), (145, :rye)]),
  laid(18, [(50, :melba), (75, :brioche), (130, :doorstop), (145, :sandwich)]),
  laid(1, [(75, :melba), (90, :sandwich), (115, :doorstop), (130, :brioche), (145, :rye)]),

  // Service 10
  laid(10, [(80, :brioche), (115, :doorstop), (160, :rye)]),
  laid(92, [(45, :melba), (80, :brioche), (95, :sandwich)]),
  laid(116, [(25, :doorstop), (55, :sandwich), (80, :melba), (125, :rye)]),
  laid(8, [(75, :brioche), (90, :rye), (120, :doorstop), (155, :melba)]),
  laid(37, [(70, :brioche), (85, :melba), (100, :sandwich), (115, :doorstop), (135, :rye)]),

  // Service 11
  laid(114, [(45, :melba), (65, :doorstop), (115, :sandwich)]),
  laid(58, [(105, :doorstop), (135, :rye), (150, :melba)]),
  laid(12, [(65, :melba), (80, :sandwich), (95, :rye), (110, :brioche)]),
  laid(0, [(70, :sandwich), (95, :melba), (115, :doorstop), (140, :rye)]),
  laid(1, [(80, :sandwich), (95, :rye), (110, :doorstop), (125, :melba), (140, :brioche)]),

  // Service 12
  laid(15, [(90, :sandwich), (110, :doorstop), (140, :brioche)]),
  laid(55, [(105, :doorstop), (125, :melba), (150, :rye)]),
  laid(2, [(45, :melba), (105, :brioche), (135, :doorstop), (150, :sandwich)]),
  laid(19, [(75, :sandwich), (90, :rye), (115, :brioche), (145, :melba)]),
  laid(7, [(45, :melba), (80, :brioche), (105, :rye), (120, :sandwich), (135, :doorstop)]),

  // Service 13
  laid(39, [(105, :doorstop), (125, :brioche), (145, :rye)]),
  laid(42, [(105, :doorstop), (130, :rye), (155, :brioche)]),
  laid(115, [(40, :brioche), (60, :doorstop), (110, :sandwich), (135, :melba)]),
  laid(40, [(70, :sandwich), (85, :melba), (115, :doorstop), (150, :brioche)]),
  laid(17, [(45, :melba), (65, :brioche), (90, :sandwich), (105, :rye), (135, :doorstop)]),

  // Service 14
  laid(100, [(25, :melba), (40, :rye), (80, :sandwich)]),
  laid(49, [(90, :sandwich), (110, :doorstop), (160, :brioche)]),
  laid(114, [(30, :brioche), (50, :rye), (80, :melba), (100, :sandwich)]),
  laid(0, [(55, :melba), (100, :rye), (120, :brioche), (140, :doorstop)]),
  laid(0, [(75, :melba), (95, :brioche), (115, :doorstop), (130, :sandwich), (145, :rye)]),

  // Service 15
  laid(119, [(30, :sandwich), (65, :brioche), (115, :doorstop)]),
  laid(26, [(105, :doorstop), (120, :rye), (145, :brioche)]),
  laid(120, [(35, :sandwich), (60, :doorstop), (105, :brioche), (120, :rye)]),
  laid(80, [(25, :brioche), (40, :rye), (75, :sandwich), (90, :melba)]),
  laid(24, [(75, :brioche), (90, :rye), (105, :melba), (125, :doorstop), (140, :sandwich)]),

  // Service 16
  laid(117, [(25, :rye), (40, :melba), (115, :doorstop)]),
  laid(12, [(65, :brioche), (120, :doorstop), (150, :sandwich)]),
  laid(117, [(40, :rye), (60, :brioche), (115, :sandwich), (130, :doorstop)]),
  laid(111, [(45, :doorstop), (60, :rye), (115, :brioche), (150, :sandwich)]),
  laid(49, [(75, :melba), (90, :rye), (105, :brioche), (120, :sandwich), (145, :doorstop)]),

  // Service 17
  laid(7, [(80, :brioche), (115, :doorstop), (155, :sandwich)]),
  laid(102, [(25, :rye), (60, :brioche), (105, :doorstop)]),
  laid(6, [(65, :melba), (95, :rye), (125, :brioche), (140, :sandwich)]),
  laid(10, [(75, :sandwich), (90, :rye), (125, :melba), (160, :doorstop)]),
  laid(119, [(25, :doorstop), (40, :sandwich), (55, :brioche), (85, :rye), (125, :melba)]),

  // Service 18
  laid(24, [(70, :sandwich), (120, :melba), (150, :brioche)]),
  laid(116, [(30, :melba), (55, :rye), (115, :doorstop)]),
  laid(9, [(65, :melba), (95, :rye), (120, :sandwich), (135, :doorstop)]),
  laid(113, [(25, :melba), (45, :rye), (120, :doorstop), (150, :sandwich)]),
  laid(105, [(30, :rye), (45, :doorstop), (60, :melba), (85, :brioche), (105, :sandwich)]),

  // Service 19
  laid(17, [(90, :sandwich), (110, :doorstop), (135, :rye)]),
  laid(21, [(105, :doorstop), (125, :sandwich), (160, :rye)]),
  laid(15, [(55, :melba), (100, :rye), (120, :sandwich), (155, :brioche)]),
  laid(28, [(70, :sandwich), (95, :rye), (115, :doorstop), (145, :melba)]),
  laid(106, [(25, :brioche), (45, :sandwich), (70, :melba), (110, :doorstop), (130, :rye)]),

  // Service 20
  laid(0, [(70, :sandwich), (135, :melba), (155, :brioche)]),
  laid(70, [(105, :doorstop), (120, :brioche), (150, :melba)]),
  laid(6, [(75, :sandwich), (95, :rye), (115, :doorstop), (135, :melba)]),
  laid(119, [(45, :rye), (85, :brioche), (100, :sandwich), (135, :melba)]),
  laid(107, [(25, :melba), (40, :brioche), (55, :sandwich), (105, :doorstop), (120, :rye)]),

  // Service 21
  laid(11, [(55, :melba), (105, :rye), (130, :doorstop)]),
  laid(50, [(105, :doorstop), (125, :rye), (140, :melba)]),
  laid(9, [(85, :brioche), (110, :doorstop), (125, :sandwich), (155, :rye)]),
  laid(107, [(40, :brioche), (55, :melba), (105, :doorstop), (120, :rye)]),
  laid(14, [(75, :melba), (100, :sandwich), (115, :doorstop), (130, :brioche), (145, :rye)]),

  // Service 22
  laid(104, [(25, :brioche), (50, :rye), (90, :sandwich)]),
  laid(118, [(30, :melba), (95, :brioche), (110, :rye)]),
  laid(18, [(75, :brioche), (115, :doorstop), (135, :melba), (155, :rye)]),
  laid(112, [(30, :rye), (55, :doorstop), (75, :melba), (115, :sandwich)]),
  laid(36, [(75, :brioche), (90, :rye), (110, :melba), (130, :doorstop), (145, :sandwich)]),

  // Service 23
  laid(22, [(60, :melba), (100, :rye), (125, :brioche)]),
  laid(60, [(105, :doorstop), (135, :melba), (160, :sandwich)]),
  laid(92, [(30, :rye), (50, :brioche), (80, :melba), (95, :sandwich)]),
  laid(119, [(35, :sandwich), (55, :doorstop), (105, :rye), (140, :brioche)]),
  laid(33, [(60, :brioche), (80, :melba), (95, :sandwich), (120, :doorstop), (145, :rye)]),

  // Service 24
  laid(60, [(105, :doorstop), (120, :melba), (135, :sandwich)]),
  laid(109, [(35, :rye), (80, :brioche), (95, :sandwich)]),
  laid(111, [(30, :melba), (50, :doorstop), (85, :brioche), (105, :sandwich)]),
  laid(4, [(70, :sandwich), (95, :melba), (115, :doorstop), (135, :rye)]),
  laid(3, [(70, :brioche), (95, :melba), (115, :doorstop), (130, :rye), (145, :sandwich)]),

  // Service 25
  laid(106, [(35, :brioche), (60, :doorstop), (105, :sandwich)]),
  laid(110, [(30, :doorstop), (80, :brioche), (95, :sandwich)]),
  laid(2, [(65, :melba), (95, :rye), (120, :brioche), (145, :doorstop)]),
  laid(117, [(40, :sandwich), (65, :brioche), (100, :melba), (115, :rye)]),
  laid(3, [(75, :melba), (90, :rye), (105, :brioche), (120, :doorstop), (135, :sandwich)]),

  // Service 26
  laid(2, [(90, :sandwich), (110, :doorstop), (130, :melba)]),
  laid(10, [(105, :doorstop), (130, :brioche), (160, :sandwich)]),
  laid(111, [(30, :sandwich), (55, :doorstop), (105, :brioche), (120, :rye)]),
  laid(120, [(35, :sandwich), (85, :brioche), (100, :rye), (135, :melba)]),
  laid(3, [(80, :sandwich), (95, :rye), (110, :doorstop), (125, :brioche), (145, :melba)]),

  // Service 27
  laid(105, [(45, :brioche), (60, :doorstop), (110, :sandwich)]),
  laid(7, [(65, :brioche), (85, :melba), (120, :doorstop)]),
  laid(116, [(30, :melba), (50, :doorstop), (75, :brioche), (115, :sandwich)]),
  laid(2, [(75, :brioche), (90, :rye), (115, :doorstop), (150, :sandwich)]),
  laid(112, [(25, :rye), (40, :sandwich), (55, :melba), (105, :doorstop), (140, :brioche)]),

  // Service 28
  laid(115, [(50, :doorstop), (65, :brioche), (115, :sandwich)]),
  laid(40, [(105, :doorstop), (145, :sandwich), (160, :melba)]),
  laid(13, [(85, :sandwich), (110, :doorstop), (135, :melba), (150, :rye)]),
  laid(108, [(25, :doorstop), (60, :rye), (110, :brioche), (125, :sandwich)]),
  laid(19, [(50, :melba), (80, :sandwich), (115, :rye), (130, :doorstop), (145, :brioche)]),

  // Service 29
  laid(40, [(70, :sandwich), (95, :melba), (150, :brioche)]),
  laid(120, [(40, :sandwich), (55, :melba), (110, :doorstop)]),
  laid(110, [(30, :melba), (45, :doorstop), (60, :brioche), (100, :sandwich)]),
  laid(39, [(75, :brioche), (90, :rye), (140, :sandwich), (160, :melba)]),
  laid(120, [(25, :doorstop), (40, :brioche), (90, :rye), (105, :sandwich), (135, :melba)]),

  // Service 30
  laid(18, [(55, :melba), (130, :doorstop), (155, :rye)]),
  laid(14, [(105, :doorstop), (140, :rye), (155, :brioche)]),
  laid(13, [(75, :sandwich), (95, :melba), (115, :doorstop), (150, :brioche)]),
  laid(17, [(55, :brioche), (85, :sandwich), (145, :melba), (160, :rye)]),
  laid(118, [(25, :melba), (40, :doorstop), (55, :sandwich), (90, :brioche), (110, :rye)]),
]
