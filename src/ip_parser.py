"""The Python side of ip_parser.stet."""
import ipaddress

from stet import Reading

IPV4_IN_IPV6 = 0xFFFF << 32


def position(address):
    return int(address) + (IPV4_IN_IPV6 if address.version == 4 else 0) - 2**127


def parse(text: str) -> Reading | None:
    # Unlike ip_network, this accepts host bits, so that address_range.stet can say what's wrong.
    try:
        interface = ipaddress.ip_interface(text)
    except ValueError:
        return None

    network = interface.network
    return Reading(
        network=str(network),
        address=position(interface.ip),
        first=position(network.network_address),
        last=position(network.broadcast_address),
        prefix_length=network.prefixlen,
    )


def spell(first: int, prefix_length: int, is_ipv4: bool) -> str:
    address = first + 2**127
    if is_ipv4:
        return str(ipaddress.IPv4Network((address - IPV4_IN_IPV6, prefix_length)))
    return str(ipaddress.IPv6Network((address, prefix_length)))
