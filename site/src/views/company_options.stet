import ../desk

// The options of a select whose value is a company's position.
pub view CompanyOptions() {
  for position, company in desk.group.companies key position {
    <option value={position}>{company.name}</option>
  }
}
